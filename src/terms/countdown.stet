// The terms for the next time, and the countdown to it.

part of town

// Whether an event is the town's first after `now`, with no date missing on the way to it.
spec fn Town.is_next(self, event: Event, now: Int) -> Bool {
  @has_event(event)
    and event.at.micros() > now
    and @is_over_before(event.date.day_number(), now)
    and every day: Int {
      every prayer: Prayer {
        if @instant(day, prayer) is some(at) and at > now { event.at.micros() <= at }
      }
    }
}

// Whether this is the first missing date that's still open, and no time is left before it.
spec fn Town.is_countdown_report(self, missing: Missing, now: Int) -> Bool {
  any day: Int {
    reports(missing, day) and not @has(day) and @is_open(day, now) and @is_over_before(day, now)
  }
}

// Whether a day is today or later, or could have a time that has crossed midnight and is to come.
spec fn Town.is_open(self, day: Int, now: Int) -> Bool {
  now < @midnight(day + 1) or now < @midnight(day) + 60_000_000 * @reach.last
}

// Whether the days before this one are known to have no time after `now`.
spec fn Town.is_over_before(self, end: Int, now: Int) -> Bool {
  every day: Int {
    if day < end {
      (@has(day) or not @is_open(day, now)) and every prayer: Prayer {
        if @instant(day, prayer) is some(at) { at <= now }
      }
    }
  }
}
