// Checks that visitors were divided as planned, by testing each variant's share against the rest.
import ./correction
import ./experiment { Experiment }
import ./significance { Significance, has_small_share }

// This is strict, since a false alarm throws a whole experiment away.
pub const alarm_level = 0.001

// There's a test for each variant, in order, whose p is already corrected for their number.
pub type SplitCheck { pub readonly shares: List<Significance> }

pub fn SplitCheck.has_passed(self) -> Bool { @shares.all(share => share.p >= alarm_level) }

pub fn check(experiment: Experiment) -> SplitCheck {
  claim result.shares.size == experiment.variants.size

  // **Small counts get the exact test.**
  claim every at, variant in experiment.variants {
    (result.shares[at].method == :exact) == has_small_share(
      variant.sample.visitors, experiment.total.visitors, variant.weight, experiment.total_weight,
    )
  }

  // With two variants, each one's test is the other's, so there's only one.
  tests = if experiment.variants.size == 2 { 1 } else { experiment.variants.size }
  var shares = List<Significance>()
  for variant in experiment.variants {
    share = significance.compare_share(
      variant.sample.visitors, experiment.total.visitors, variant.weight, experiment.total_weight,
    )

    shares.push(Significance { ..share, p: correction.adjusted_p(share.p, tests) })
  }

  SplitCheck { shares }
}
