// Turns effects, p-values and rates into text.
import ../comparison { Comparison }
import ../experiment { Sample }
import ../probability { Probability }
import ../split

// A float has no more decimals than this to show of 100%.
pub type Places = Int where 2 <= it <= 13

// A comparison as the fourth and sixth sections both show it.
pub data Figures { effect: Text, low: Text, high: Text, adjusted_p: Text }

pub fn Figures.new(evidence: Comparison, places: Places) -> Figures {
  Figures {
    effect: effect_text(evidence, places),
    low: points(evidence.interval.low, places),
    high: points(evidence.interval.high, places),
    adjusted_p: p_text(evidence.adjusted_p),
  }
}

fn effect_text(evidence: Comparison, places: Places) -> Text {
  effect = comparison.observed_effect(evidence.control, evidence.variant) else return "-"
  points(effect, places)
}

pub fn points(effect: F64, places: Places) -> Text {
  sign = if effect < 0.0 { "-" } else if effect > 0.0 { "+" } else { "" }
  "{sign}{(100.0 * effect.abs()).to_fixed(places)}"
}

pub fn p_text(p: Probability) -> Text {
  if p < 0.0001 { "<0.0001" } else { p.to_fixed(4) }
}

// A p that fails the split isn't rounded up to one that would pass.
pub fn split_p_text(p: Probability) -> Text {
  text = p_text(p)
  if p < split.alarm_level and text == p_text(split.alarm_level) { "<{text}" } else { text }
}

pub fn rate_text(sample: Sample, places: Places) -> Text {
  percent(sample.purchases, sample.visitors, places)
}

pub fn percent(part: Int, whole: Int, places: Places) -> Text {
  if whole == 0 { "-" } else { "{(100.0 * F64(part) / F64(whole)).to_fixed(places)}%" }
}
