// Why an exact interval at a stricter cutoff covers the plain one.
part of comparison

proof fn exact_interval_widens(control: Sample, variant: Sample, plain: Cutoff, strict: Cutoff) {
  require strict.tail <= plain.tail
  claim if interval(control, variant, :exact, strict) returns outer
      and interval(control, variant, :exact, plain) returns inner {
    covers(outer, inner)
  }

  if observed_effect(control, variant) returns some(effect) {
    end_moves_out(effect, variant, control.opposite(), plain, strict)
    end_moves_out(effect, variant.opposite(), control, plain, strict)
  }
}

proof fn end_moves_out(effect: Effect, a: Sample, b: Sample, plain: Cutoff, strict: Cutoff) {
  require a.visitors > 0, b.visitors > 0, strict.tail <= plain.tail
  claim if exact_margin.margin(a, b, plain.tail) returns narrow
      and exact_margin.margin(a, b, strict.tail) returns wide {
    effect - wide <= effect - narrow and effect + narrow <= effect + wide
  }

  exact_margin.smaller_tail_is_wider(a, b, plain.tail, strict.tail)
  if exact_margin.margin(a, b, plain.tail) returns narrow
      and exact_margin.margin(a, b, strict.tail) returns wide {
    wider_margin(effect, narrow, wide)
  }
}

// Rounding keeps the order of two margins.
proof fn wider_margin(effect: Effect, narrow: F64, wide: F64) {
  require narrow <= wide
  claim effect - wide <= effect - narrow and effect + narrow <= effect + wide
}
