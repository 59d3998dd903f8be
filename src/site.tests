import ./samples

test "the target is half a decibel below the limit, and the release mark another half" {
  ridge = samples.small_mine().households[0]
  expect (ridge.limit, ridge.target, ridge.release_mark) == (3162, 2818, 2512)
}

test is_name {
  "Ridge Farm" => true
  "Müller"     => true
  ""           => false
  "Ridge "     => false
  "Ridge\nX"   => false
}

test is_path_segment {
  "Truck 12" => true
  ".."       => false
  "a/b"      => false
}
