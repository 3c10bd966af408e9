// The terms for the alarms in a *window*, which runs from the instant `from` up to, but not at,
// `until`.

part of town

spec fn Reminder.has_day(self, day: Int) -> Bool {
  if @days is some(days) { days.has_day(day) } else { true }
}

// Whether these are all the alarms in a window, earliest first, and no missing date could add one.
spec fn Town.are_alarms(
  self,
  alarms: [Alarm],
  reminders: [Reminder],
  from: Int,
  until: Int,
) -> Bool {
  (every alarm: Alarm {
    alarms.count_of(alarm) == @times_due(alarm, reminders, from, until)
  })
    and (every i in 1..alarms.size { alarms[i - 1].at <= alarms[i].at })
    and every reminder in reminders { @has_dates_for(reminder, from, until) }
}

// An alarm that's due comes once, unless its reminder was asked for more often, or not at all.
spec fn Town.times_due(self, alarm: Alarm, reminders: [Reminder], from: Int, until: Int) -> Int {
  if @is_due(alarm, from, until) { reminders.count_of(alarm.reminder) } else { 0 }
}

spec fn Town.is_due(self, alarm: Alarm, from: Int, until: Int) -> Bool {
  @has_event(alarm.event)
    and alarm.event.prayer == alarm.reminder.prayer
    and alarm.reminder.has_day(alarm.event.date.day_number())
    and alarm.at.micros() == alarm.event.at.micros() - alarm.reminder.before.micros()
    and from <= alarm.at.micros() < until
}

spec fn Town.are_quiet(self, reminders: [Reminder], from: Int, until: Int) -> Bool {
  every reminder in reminders { @is_quiet(reminder, from, until) }
}

// Whether no stored time on a reminder's days has its alarm in the window.
spec fn Town.is_quiet(self, reminder: Reminder, from: Int, until: Int) -> Bool {
  every day: Int {
    if reminder.has_day(day) and @instant(day, reminder.prayer) is some(at) {
      not (from <= at - reminder.before.micros() < until)
    }
  }
}

// Whether this is what a window has to report in place of its alarms. That's the earliest missing
// date that it needs, or if it needs none, that an alarm is too far off to be a Moment.
spec fn Town.is_window_report(
  self,
  missing: Missing,
  reminders: [Reminder],
  from: Int,
  until: Int,
) -> Bool {
  (any day: Int {
    reports(missing, day) and @is_earliest_needed(day, reminders, from, until)
  })
    or (missing == :outside_calendar
      and (every reminder in reminders { @has_dates_for(reminder, from, until) })
      and any reminder in reminders { @rings_too_far(reminder, from, until) })
}

// Whether this is the earliest of the missing days that the window needs.
spec fn Town.is_earliest_needed(
  self,
  day: Int,
  reminders: [Reminder],
  from: Int,
  until: Int,
) -> Bool {
  @needs_missing_day(day, reminders, from, until) and every other: Int {
    if @needs_missing_day(other, reminders, from, until) { day <= other }
  }
}

// Whether this day is missing, and could have an alarm in the window.
spec fn Town.needs_missing_day(
  self,
  day: Int,
  reminders: [Reminder],
  from: Int,
  until: Int,
) -> Bool {
  not @has(day) and any reminder in reminders { @could_ring(day, reminder, from, until) }
}

// Whether every day that could have one of a reminder's alarms in the window is stored.
spec fn Town.has_dates_for(self, reminder: Reminder, from: Int, until: Int) -> Bool {
  every day: Int {
    if @could_ring(day, reminder, from, until) { @has(day) }
  }
}

// Whether this is one of a reminder's days, and a time anywhere in its reach would have its alarm
// in the window.
spec fn Town.could_ring(self, day: Int, reminder: Reminder, from: Int, until: Int) -> Bool {
  reminder.has_day(day) and any minute in @reach.first..@reach.last + 1 {
    @could_ring_at(day, reminder, minute, from, until)
  }
}

spec fn Town.could_ring_at(
  self,
  day: Int,
  reminder: Reminder,
  minute: Int,
  from: Int,
  until: Int,
) -> Bool {
  from <= @midnight(day) + 60_000_000 * minute - reminder.before.micros() < until
}

// Whether one of a reminder's alarms in the window is too far off to be a Moment.
spec fn Town.rings_too_far(self, reminder: Reminder, from: Int, until: Int) -> Bool {
  any day: Int {
    reminder.has_day(day)
      and @instant(day, reminder.prayer) is some(at)
      and from <= at - reminder.before.micros() < until
      and not is_moment(at - reminder.before.micros())
  }
}
