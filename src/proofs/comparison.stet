// Why an exact interval at a stricter cutoff covers one at a looser cutoff.
part of comparison

proof fn exact_interval_widens(control: Sample, variant: Sample, loose: Cutoff, strict: Cutoff) {
  require strict.tail <= loose.tail
  claim if interval(control, variant, :exact, strict) returns outer
      and interval(control, variant, :exact, loose) returns inner {
    covers(outer, inner)
  }

  if observed_effect(control, variant) returns some(effect) {
    end_moves_out(effect, variant, control.opposite(), loose, strict)
    end_moves_out(effect, variant.opposite(), control, loose, strict)
  }
}

proof fn end_moves_out(effect: Effect, a: Sample, b: Sample, loose: Cutoff, strict: Cutoff) {
  require a.visitors > 0, b.visitors > 0, strict.tail <= loose.tail
  claim if exact_margin.margin(a, b, loose.tail) returns narrow
      and exact_margin.margin(a, b, strict.tail) returns wide {
    effect - wide <= effect - narrow and effect + narrow <= effect + wide
  }

  exact_margin.smaller_tail_is_wider(a, b, loose.tail, strict.tail)
  if exact_margin.margin(a, b, loose.tail) returns narrow
      and exact_margin.margin(a, b, strict.tail) returns wide {
    wider_margin(effect, narrow, wide)
  }
}

// Rounding keeps the order of two margins.
proof fn wider_margin(effect: Effect, narrow: F64, wide: F64) {
  require narrow <= wide
  claim effect - wide <= effect - narrow and effect + narrow <= effect + wide
}
