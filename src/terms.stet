// The terms that a town's claims are stated in. A `day` is a date's number.

part of town

pub spec fn Town.has(self, day: Int) -> Bool { @calendar.position(day) is not none }

// What `published` gives, in minutes since the day's midnight.
pub spec fn Town.published_minute(self, day: Int, prayer: Prayer) -> Int? {
  @times.days.on(@calendar, day, prayer)
}

// What `schedule` gives.
pub spec fn Town.minute(self, day: Int, prayer: Prayer) -> Int? {
  (try @published_minute(day, prayer)) + @adjustments().get(prayer)
}

pub spec fn Town.publishes(self, schedule: Schedule) -> Bool {
  @has(schedule.date.day_number()) and every prayer: Prayer {
    @published_minute(schedule.date.day_number(), prayer) == schedule.minute(prayer)
  }
}

pub spec fn Town.stays_in_order_with(self, adjustments: Adjustments) -> Bool {
  order.is_kept(@calendar, @times.days, to_shifts(adjustments))
}

pub spec fn Town.differs_only_in_adjustments(self, other: Town) -> Bool {
  @name == other.name
    and @zone == other.zone
    and @calendar == other.calendar
    and @times.days == other.times.days
}

// When a day starts on the town's clock, in microseconds since 1970 in UTC.
spec fn Town.midnight(self, day: Int) -> Int { (24 * day - @zone.hours_from_utc) * 3_600_000_000 }

spec fn Town.day_at(self, instant: Int) -> Int {
  (instant - @midnight(0)).floor_div(24 * 3_600_000_000)
}
