import ./helpers { is_close }

expect is_close(Cutoff.new(0.025).z, 1.959963984540054)
expect is_close(Cutoff.new(7.619853024160526e-24).z, 10.0)
expect Cutoff.new(0.5).z == 0.0
expect Cutoff.new(0.0).z < furthest_z
