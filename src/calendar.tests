test "a gap of any length costs one more run" {
  calendar = Calendar([10, 11, 12, 2_000_000, 2_000_001])
  expect calendar.runs.size == 2
  expect calendar.position(12) == 2 and calendar.position(2_000_000) == 3
  expect calendar.position(each(9, 13, 1_999_999, 2_000_002, Int.max_value(), Int.min_value()))
    is none
}

test "every set of ten days agrees with a plain list" {
  for chosen in 0..1 << 10 {
    var days = List<DayNumber>()
    for bit in 0..10 {
      if (chosen >> bit) & 1 == 1 { days.push(bit - 5) }
    }

    calendar = Calendar(days)
    expect calendar.days() == days and Calendar.of(days) == calendar
    for day in -6..=5 { expect calendar.position(day) == days.find(day) }
    for day in days {
      expect calendar.end_of_run(day)
        == List.filled_by(11, i => day + i).first_where(each => days.all(other => other != each))
    }
  }
}

test "days that are repeated or out of order make no calendar" {
  expect Calendar.of(each([1, 1, 3, 4], [1, 3, 2, 4], [4, 3, 2, 1], [1, 2, 3, 3])) is none
}
