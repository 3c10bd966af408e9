fn minutes_in(text: Str) -> Int? { (try ClockTime.read(text)).since_midnight }

test minutes_in {
  "04:35"    => 275
  "4:35"     => 275
  "04.35"    => 275
  "04:35:00" => 275
  "00:00"    => 0
  "23:59"    => 1439
  "00:10+1"  => 1450
  "23:50-1"  => -10
  "04:35:30" => none
  "4.3"      => none
  "04:60"    => none
  "24:00"    => none
  "04:355"   => none
  "0435"     => none
  ":35"      => none
  "-4:35"    => none
  "04:35+"   => none
  "04:35+9"  => none
  "04:3é"    => none
  ""         => none
}

test "a time that has crossed midnight says so" {
  expect "{ClockTime(4, 5)}" == "04:05"
  expect ClockTime { since_midnight: 1450 }.text() == "00:10+1"
  expect ClockTime { since_midnight: -10 }.text() == "23:50-1"
}

test "every time reads back from its text" {
  for since_midnight in -1440..4320 {
    clock = ClockTime { since_midnight }
    expect ClockTime.read("{clock}") == clock
  }
}
