// A quick path that always gave up would meet its claims, so these see that each one answers.

fn five_prayers_on(number: Int) -> Schedule {
  Schedule {
    date: Date.from_day_number(number),
    subuh: ClockTime(4, 23),
    dzuhur: ClockTime(12, 3),
    ashar: ClockTime(15, 29),
    maghrib: ClockTime(18, 17),
    isya: ClockTime(19, 31),
  }
}

test "an ordinary town takes the quick paths, at every minute up to its last date" {
  first = each(almanac.first_day, 20_819, almanac.first_day + almanac.days - 3)
  var town = Town("Ambon", :wit, List.filled_by(3, day => five_prayers_on(first + day)))
  town.adjust(Adjustments { subuh: -2, maghrib: 3 })
  reminders = [Reminder { prayer: :subuh }, Reminder { prayer: :isya }]
  for minute in 0..2 * minutes_per_day {
    now = Date.from_day_number(first).start_of_day() - 9h + 1m * minute
    expect town.next_in_stretch(now) == town.search_next(now)
    expect town.next_alarms_in_stretch(reminders, now) == town.search_next_alarms(reminders, now)
  }
}
