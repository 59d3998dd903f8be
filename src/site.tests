import ./testing/samples
import ./testing/times

test "the target is half a decibel below the limit, and the release mark another half" {
  ridge = samples.small_mine().households[0].by_night
  expect (ridge.limit, ridge.target, ridge.release_mark) == (3162, 2818, 2512)
}

// The most that the table allows at Ridge is 37.97 dB, if the truck's loudest wind counts too.
fn may_have_passing(limit_db: F64, passing_db: F64) -> Bool {
  var file = samples.site_file()
  file.households[0] = HouseholdEntry { ..file.households[0], limit_db, passing_db }
  _ = Site(
    file,
    samples.table_text.replace("truck,Ridge,w", "truck,Ridge,e"),
    times.local(),
  ) catch BadPassingLevel(e) {
    expect e.reason.contains("Ridge")
    return false
  }

  true
}

test may_have_passing {
  35.0, 42.96 => false
  35.0, 42.97 => true
  35.0, -1.0  => false
  35.0, 140.0 => true
  35.0, 140.1 => false
}

test "passing_db may be just 5 dB above any limit" {
  for tenths in 380..=700 {
    limit = F64(tenths) / 10.0
    expect may_have_passing(limit, F64(tenths + 50) / 10.0)
    expect not may_have_passing(limit, limit + 4.999)
  }
}

test is_name {
  "Ridge Farm" => true
  "Müller"     => true
  ""           => false
  "Ridge "     => false
  "Ridge\nX"   => false
}

test is_path_segment {
  "Truck 12" => true
  ".."       => false
  "a/b"      => false
}
