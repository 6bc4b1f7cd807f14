// These tests call the real C library.
import ./helpers { is_close }

expect normal_tail(0.0) == 0.5
expect is_close(normal_tail(1.959963984540054), 0.025)
expect is_close(normal_tail(-1.959963984540054), 0.975)
expect is_close(normal_tail(10.0), 7.619853024160526e-24)

test "lgamma and Stirling's series both give n!" {
  var log_factorial = 0.0
  for count in 1..=2 * stirling_from {
    n = F64(count)
    log_factorial += n.ln()
    expect (factorial_remainder(count) + n * n.ln() - n - log_factorial).abs() < 1e-9
  }
}

fn binomial(observed: Count, trials: Count, part: Count, whole: Count) -> F64 {
  binomial_chance(
    Cell { observed, trials, part, whole },
    Cell { observed: trials - observed, trials, part: whole - part, whole },
  )
}

expect is_close(binomial(3, 10, 1, 2), 120.0 / 1024.0)
expect is_close(binomial(0, 4, 1, 3), 16.0 / 81.0)

test "among the most trials, a rare event has its Poisson chance" {
  most = Int.max_value()
  expect is_close(binomial(2, most, 3, most), 4.5 * F64(-3).exp())
  expect is_close(binomial(most - 2, most, most - 3, most), 4.5 * F64(-3).exp())
}

test "the lady who tastes tea gets three cups of four right 16 times in 70" {
  right = Cell { observed: 3, trials: 4, part: 4, whole: 8 }
  wrong = Cell { ..right, observed: 1 }
  expect is_close(hypergeometric_chance([right, wrong, wrong, right]), 16.0 / 70.0)
}
