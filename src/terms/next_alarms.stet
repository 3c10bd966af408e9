// The terms for the soonest alarms after an instant.

part of town

// Whether these are all the alarms from just after `now` up to the moment of the first of them.
spec fn Town.are_next_alarms(self, alarms: [Alarm], reminders: [Reminder], now: Int) -> Bool {
  first = alarms.first() else return every reminder in reminders { @is_finished(reminder, now + 1) }
  @are_alarms(alarms, reminders, now + 1, first.at.micros() + 1)
    and @are_quiet(reminders, now + 1, first.at.micros())
}

// Whether none of a reminder's days, stored or missing, could have its alarm at `from` or later.
// That's never so for a daily one.
spec fn Town.is_finished(self, reminder: Reminder, from: Int) -> Bool {
  reminder.days is not none and every day: Int {
    latest = if @has(day) { @minute(day, reminder.prayer) } else { Int(@reach.last) }
    if reminder.has_day(day) and latest is some(minute) {
      @midnight(day) + 60_000_000 * minute - reminder.before.micros() < from
    }
  }
}

// Whether this is what the next alarms have to report. It's the report of the window that ends
// just after the first instant at which any reminder wakes.
spec fn Town.is_next_alarms_report(
  self,
  missing: Missing,
  reminders: [Reminder],
  now: Int,
) -> Bool {
  any soonest: Int {
    @is_first_waking(soonest, reminders, now + 1)
      and @is_window_report(missing, reminders, now + 1, soonest + 1)
  }
}

// Whether this is the first instant, at or after `from`, at which any of the reminders wakes.
spec fn Town.is_first_waking(self, at: Int, reminders: [Reminder], from: Int) -> Bool {
  from <= at
    and (any reminder in reminders { @wakes_at(reminder, at) })
    and every reminder in reminders { @sleeps_through(reminder, from, at) }
}

// A reminder *wakes* at an instant if it rings then, or could for a missing date, with no alarm
// still to come for an earlier one.
spec fn Town.wakes_at(self, reminder: Reminder, instant: Int) -> Bool {
  not @is_quiet(reminder, instant, instant + 1) or any day: Int {
    not @has(day)
      and @could_ring(day, reminder, instant, instant + 1)
      and @has_rung_before(day, reminder, instant)
  }
}

spec fn Town.sleeps_through(self, reminder: Reminder, from: Int, until: Int) -> Bool {
  every instant: Int {
    if from <= instant < until { not @wakes_at(reminder, instant) }
  }
}

// Whether a reminder's alarms for the days before `end` have all come by this instant.
spec fn Town.has_rung_before(self, end: Int, reminder: Reminder, instant: Int) -> Bool {
  every day: Int {
    if day < end and reminder.has_day(day) and @instant(day, reminder.prayer) is some(at) {
      at - reminder.before.micros() <= instant
    }
  }
}
