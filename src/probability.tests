// These tests call the real C library.
import ./helpers { is_close }

expect normal_tail(0.0) == 0.5
expect is_close(normal_tail(1.959963984540054), 0.025)
expect is_close(normal_tail(-1.959963984540054), 0.975)
expect is_close(normal_tail(10.0), 7.619853024160526e-24)

expect chi_square_tail(0.0, each(1..6)) == 1.0
expect chi_square_tail(1e30, each(1..6)) == 0.0
expect is_close(chi_square_tail(1e-30, each(1..6)), 1.0)

test "chi-square's published values for 0.001 leave that much, to their last digit" {
  (degrees, value) =
    each((1, 10.828), (2, 13.816), (3, 16.266), (10, 29.588), (25, 52.62), (100, 149.449))
  expect chi_square_tail(value + 0.0005, degrees) < 0.001 < chi_square_tail(value - 0.0005, degrees)
}

test "with very many degrees, chi-square's cube root is normal" {
  (degrees, z) = (each(10_000, 10_001), each(-3.0, 0.0, 3.0))
  variance = 2.0 / (9.0 * F64(degrees))
  statistic = F64(degrees) * (1.0 - variance + z * variance.sqrt()).powi(3)
  expect (chi_square_tail(statistic, degrees) - normal_tail(z)).abs() < 2e-6
}

test "lgamma and Stirling's series both give n!" {
  var log_factorial = 0.0
  for count in 1..=2 * stirling_from {
    n = F64(count)
    log_factorial += n.ln()
    expect (factorial_remainder(count) + n * n.ln() - n - log_factorial).abs() < 1e-9
  }
}

fn binomial(observed: Count, trials: Count, part: Count, whole: Count) -> F64 {
  binomial_chance(
    Cell { observed, trials, part, whole },
    Cell { observed: trials - observed, trials, part: whole - part, whole },
  )
}

expect is_close(binomial(3, 10, 1, 2), 120.0 / 1024.0)
expect is_close(binomial(0, 4, 1, 3), 16.0 / 81.0)

test "among the most trials, a rare event has its Poisson chance" {
  most = Int.max_value()
  expect is_close(binomial(2, most, 3, most), 4.5 * F64(-3).exp())
  expect is_close(binomial(most - 2, most, most - 3, most), 4.5 * F64(-3).exp())
}

test "the lady who tastes tea gets three cups of four right 16 times in 70" {
  right = Cell { observed: 3, trials: 4, part: 4, whole: 8 }
  wrong = Cell { ..right, observed: 1 }
  expect is_close(hypergeometric_chance([right, wrong, wrong, right]), 16.0 / 70.0)
}
