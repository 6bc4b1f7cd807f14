// The claims take these two on trust.
test points {
  0.01234, 2  => "+1.23"
  -0.01236, 2 => "-1.24"
  1e-9, 2     => "+0.00"
  -1e-9, 2    => "-0.00"
  0.0, 2      => "0.00"
  -1e-9, 8    => "-0.00000010"
}

test p_text {
  0.0       => "<0.0001"
  0.0000999 => "<0.0001"
  0.0001    => "0.0001"
  0.04996   => "0.0500"
  1.0       => "1.0000"
}
