test is_quarter_hour {
  "00:00"    => true
  "23:45"    => true
  "24:00"    => false
  "07:10"    => false
  "07:60"    => false
  "7:00"     => false
  " 7:00"    => false
  "+7:00"    => false
  "07.00"    => false
  "07:00:00" => false
  ""         => false
}
