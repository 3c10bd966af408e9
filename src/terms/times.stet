// The terms for what a town has stored, and when each of its times comes. All the others in this
// folder are built on these. A `day` is a date's number.

part of town

internal spec fn Town.has(self, day: Int) -> Bool { @calendar.position(day) is not none }

// What `published` gives, in minutes since the day's midnight.
internal spec fn Town.published_minute(self, day: Int, prayer: Prayer) -> Int? {
  @times.days.on(@calendar, day, prayer)
}

// What `schedule` gives.
internal spec fn Town.minute(self, day: Int, prayer: Prayer) -> Int? {
  (try @published_minute(day, prayer)) + @adjustments().get(prayer)
}

internal spec fn Town.publishes(self, schedule: Schedule) -> Bool {
  @has(schedule.date.day_number()) and every prayer: Prayer {
    @published_minute(schedule.date.day_number(), prayer) == schedule.minute(prayer)
  }
}

// When a day starts on the town's clock, in microseconds since 1970 in UTC.
spec fn Town.midnight(self, day: Int) -> Int { (24 * day - @zone.hours_from_utc) * 3_600_000_000 }

spec fn Town.day_at(self, instant: Int) -> Int {
  (instant - @midnight(0)).floor_div(24 * 3_600_000_000)
}

// When one of the town's times comes, in microseconds since 1970 in UTC.
spec fn Town.instant(self, day: Int, prayer: Prayer) -> Int? {
  @midnight(day) + 60_000_000 * (try @minute(day, prayer))
}

// Whether an event has the time that's in its date's schedule, and the moment which that time is.
spec fn Town.has_event(self, event: Event) -> Bool {
  day = event.date.day_number()
  @minute(day, event.prayer) == Int(event.time.since_midnight)
    and @instant(day, event.prayer) == event.at.micros()
}

// Whether an instant is in a Moment's range, which is about 18,000 years either side of 1970.
spec fn is_moment(instant: Int) -> Bool { -(1 << 59) <= instant <= 1 << 59 }

// Whether a failure names this day, or says that it has no date.
spec fn reports(missing: Missing, day: Int) -> Bool {
  match missing {
    :date(date) => date.day_number() == day
    :outside_calendar => DayNumber.of(day) is none
    :town(_) => false
  }
}
