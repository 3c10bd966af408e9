test "lane 0 is the lowest byte" {
  word = from_bytes([0x85, 0, 0, 0, 0, 0, 0, 0xff])
  expect word == 0xff00_0000_0000_0085
  expect value(word, 0) == 5 and value(word, 7) == 127
  expect is_used(word, 0) and not is_used(word, 1)
}

test "an addition can fill a lane without touching its guard or its neighbor" {
  expect add(0xe000_0000_0000_80e0, 0x1f00_0000_001f_011f) == 0xff00_0000_001f_81ff
}

test first_at_least {
  0x0000_0000_0087_8685, 0x0000_0000_0000_0005 => 0
  0x0000_0000_0087_8685, 0x0000_0000_0000_0606 => 1
  0x0000_0000_0087_0085, 0x0000_0000_0000_0006 => 2
  0xffff_ffff_ffff_ffff, 0x7f80_8080_8080_8080 => 7
  0xffff_ffff_ffff_ffff, 0x8080_8080_8080_8080 => none
  0, 0                                         => none
}
