// The counts that an experiment produced, and the split that was planned for it.
import unicode

pub type Count = Int where it >= 0

// A part of the planned traffic. Only its size beside the others matters.
pub type Weight = Int where it >= 1

pub data Sample { visitors: Count, purchases: Count } where purchases <= visitors

pub fn Sample.rate(self) -> F64 {
  require @visitors > 0

  F64(@purchases) / F64(@visitors)
}

// Counts the visitors who didn't buy. Its rate is 1 less this one's, but keeps its precision when
// nearly everyone bought.
pub fn Sample.opposite(self) -> Sample {
  Sample { visitors: @visitors, purchases: @visitors - @purchases }
}

// **No variant is named as a total.** A total row would count each visitor twice and still pass the
// split's check, and the report would have two totals.
pub type Name = Text where not is_name_of_sum(it)

const names_of_sums: List<Text> = ["total", "totals", "grand total"]

fn is_name_of_sum(name: Str) -> Bool { names_of_sums.has(name_key(name)) }

// Names that only differ in case, or in characters that can't be seen, have the same key.
pub fn name_key(name: Str) -> Text {
  var visible = ""
  for char in name.chars {
    if not unicode.is_default_ignorable(char) { visible.push_char(char) }
  }

  unicode.name_key(visible)
}

pub data Variant { name: Name, sample: Sample, weight: Weight }

// The first variant is the control, with which each of the others is compared.
pub type Experiment {
  pub readonly variants: List<Variant>,
  pub readonly total: Sample,
  pub readonly total_weight: Weight,
}
  claim @variants.size >= 2
  // **Exact totals.** Nothing is rounded, dropped or counted twice.
  claim @total.visitors == @variants.sum(variant => variant.sample.visitors)
  claim @total.purchases == @variants.sum(variant => variant.sample.purchases)
  claim @total_weight == @variants.sum(variant => variant.weight)

pub table Problem   | message: Str {
  too_few_variants  | "an experiment needs a control and at least one other variant"
  too_many_visitors | "the visitors add up to more than can be counted"
  split_too_large   | "the split's numbers are too large to add up"
}

pub fn Experiment.new(variants: [Variant]) -> Experiment {
  claim if succeeds { result.variants == variants }
  claim succeeds
    == (variants.size >= 2
      and variants.sum(variant => variant.sample.visitors) <= Int.max_value()
      and variants.sum(variant => variant.weight) <= Int.max_value())

  if variants.size < 2 { fail Problem.too_few_variants }
  visitors = Count.of(variants.sum(variant => i128(variant.sample.visitors)))
    else fail Problem.too_many_visitors
  total_weight =
    Weight.of(variants.sum(variant => i128(variant.weight))) else fail Problem.split_too_large
  purchases = variants.sum(variant => variant.sample.purchases)
  Experiment { variants, total: Sample { visitors, purchases }, total_weight }
}
