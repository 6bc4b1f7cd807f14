// Checks that visitors were divided as planned, by testing each variant's share against the rest,
// and then together all of those whose counts are large.
import ./correction { is_adjusted }
import ./experiment { Experiment }
import ./probability { Probability }
import ./significance { ShareTest, has_small_share, has_small_share_among }

// This is strict, since a false alarm throws a whole experiment away. The shares together have
// this chance of one, and so does the whole split.
pub const alarm_level = 0.001

pub data Share { plain: ShareTest, adjusted_p: Probability }

// The test of the whole split, or why there's none.
pub type WholeTest = chi_square(Probability) | two_variants | small_counts

// Which check failed. If both did, it's a share.
pub type Failure = share | whole

// There's a share for each variant, in order.
pub type SplitCheck { pub readonly shares: List<Share>, pub readonly whole: WholeTest }
  // **The correction never makes a result stronger.**
  claim every share in @shares { share.adjusted_p >= share.plain.p }
  // **It's for the real number of tests:** one for two variants, and otherwise one for each.
  claim @shares.size >= 2
  claim every share in @shares {
    is_adjusted(share.adjusted_p, share.plain.p, if @shares.size > 2 { @shares.size } else { 1 })
  }
  // **The whole split is tested** just when three or more variants have no small counts, either in
  // the experiment or among themselves.
  claim (@whole is :two_variants) == (@shares.size == 2)
  claim (@whole is :chi_square(_))
    == (large_shares(@shares).size >= 3 and not has_small_share_among(large_shares(@shares)))

// The shares that the whole split's test is of.
fn large_shares(shares: [Share]) -> List<ShareTest> {
  claim result.size == shares.count(share => share.plain.method != :exact)
  claim every plain in result { plain.method != :exact }
  claim every share in shares { share.plain.method == :exact or result.has(share.plain) }

  shares.map(share => share.plain).filter(plain => plain.method is :approximate)
}

pub fn SplitCheck.left_out_count(self) -> Int { @shares.size - large_shares(@shares).size }

// The rule as README.md words it, apart from the code's `failure` and `alarm_level`.
pub spec fn has_failed(split: SplitCheck) -> Bool { has_failed_at(split, 0.001) }

pub spec fn has_failed_at(split: SplitCheck, level: F64) -> Bool {
  has_failed_share(split, level) or (split.whole is :chi_square(p) and p < level)
}

pub spec fn has_failed_share(split: SplitCheck, level: F64) -> Bool {
  any share in split.shares { share.adjusted_p < level }
}

// Each test is of its own variant's visitors and planned share, among all of the experiment's.
pub spec fn is_check_of(split: SplitCheck, experiment: Experiment) -> Bool {
  split.shares.size == experiment.variants.size and every at, variant in experiment.variants {
    tested = split.shares[at].plain
    tested.visitors == variant.sample.visitors
      and tested.total == experiment.total.visitors
      and tested.weight == variant.weight
      and tested.total_weight == experiment.total_weight
  }
}

pub fn SplitCheck.failure(self, level: Probability = alarm_level) -> Failure? {
  claim (result is not none) == has_failed_at(self, level)
  claim (result is some(:share)) == has_failed_share(self, level)

  if @shares.any(share => share.adjusted_p < level) { return :share }
  if @whole is :chi_square(p) and p < level { return :whole }
  none
}

pub fn check(experiment: Experiment) -> SplitCheck {
  claim is_check_of(result, experiment)

  // **Small counts get the exact test.**
  claim every at, variant in experiment.variants {
    (result.shares[at].plain.method == :exact) == has_small_share(
      variant.sample.visitors, experiment.total.visitors, variant.weight, experiment.total_weight,
    )
  }

  // The whole split's p is of this experiment's large shares, and isn't corrected.
  claim if result.whole is :chi_square(p) {
    last significance.compare_split(tested) returned some(plain)
      and identical(tested, large_shares(result.shares))
      and p == plain
  }

  // With two variants, each one's test is the other's, so there's only one.
  tests = if experiment.variants.size == 2 { 1 } else { experiment.variants.size }
  var shares = List<Share>()
  for variant in experiment.variants {
    invariant every share in shares { is_adjusted(share.adjusted_p, share.plain.p, tests) }

    plain = significance.compare_share(
      variant.sample.visitors, experiment.total.visitors, variant.weight, experiment.total_weight,
    )

    shares.push(Share { plain, adjusted_p: correction.adjusted_p(plain.p, tests) })
  }

  large = large_shares(shares)
  whole: WholeTest = if shares.size == 2 {
    :two_variants
  } else if large.size >= 3 and significance.compare_split(large) is some(p) {
    :chi_square(p)
  } else {
    :small_counts
  }

  SplitCheck { shares, whole }
}
