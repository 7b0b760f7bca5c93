test points {
  0   => "0 points"
  1   => "0.5 points"
  2   => "1 point"
  3   => "1.5 points"
  182 => "91 points"
}

test signed {
  1  => "+1"
  0  => "0"
  -1 => "-1"
}
