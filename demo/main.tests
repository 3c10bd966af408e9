import system { FakeStdout }

test "on New Year's Eve, the countdown and the reminder are for the next morning" {
  var stdout = FakeStdout.new()
  now = try time.parse("2026-12-31T21:30:00+07:00")
  with Console = edit stdout { show("jakarta", now) }
  expect stdout.out.utf8_lossy() == """
    Jakarta, 2026-12-31 (WIB)
      imsak   04:08
      subuh   04:18
      terbit  05:36
      dhuha   06:07
      dzuhur  11:59
      ashar   15:26
      maghrib 18:16
      isya    19:28
    Next: imsak at 04:09, in 6 h 39 min
    Reminder for subuh on 2027-01-01: in 1 h 49 min

    """
}
