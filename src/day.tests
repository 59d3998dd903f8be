import tzdata

test is_quarter_hour {
  "00:00"    => true
  "23:45"    => true
  "24:00"    => false
  "07:10"    => false
  "07:60"    => false
  "7:00"     => false
  " 7:00"    => false
  "+7:00"    => false
  "07.00"    => false
  "07:00:00" => false
  ""         => false
}

// These two days have the end of summer time. The last zone's quarter hours begin at 7 past.
test "a quarter hour is in the day by the time that its entry begins with" {
  name = each("UTC", "Australia/Sydney", "Australia/Lord_Howe", "Asia/Kathmandu", "ODD-0:07")
  local = tzdata.load(name) else zone.parse_posix(name) else panic("that's a zone")
  (from, to) = each(("07:00", "22:00"), ("00:00", "23:45"), ("01:45", "02:30"))
  hours = Day(QuarterHour(from), QuarterHour(to), local)
  for quarter in 0..192 {
    start = Moment.from_seconds(1_806_710_400) + 15m * quarter
    is_day = from <= local.format("%H:%M", start) < to
    expect hours.has(start) == is_day and hours.has(start + 15m - 1us) == is_day
  }
}
