// The C side of libm.stet.
// cc: -lm
#define _DEFAULT_SOURCE
#include "stet.h"
#include <math.h>

// Glue has to be thread-safe. lgamma_r is glibc's lgamma without the write to the global signgam.
static double libm_lgamma(double x) {
  int sign;
  return lgamma_r(x, &sign);
}

static double libm_erfc(double x) { return erfc(x); }
