test percent {
  1.0000001 => "<0.001%"
  1.000011  => "0.001%"
  1.0005    => "0.050%"
  3.0       => "200.000%"
}
