// The terms for the steps of the search for alarms. No call that an app makes is stated in these.

part of town

// Whether this is what a search of the window finds for these reminders.
spec fn Town.are_findings(
  self,
  found: Findings,
  reminders: [Reminder],
  from: Int,
  until: Int,
) -> Bool {
  if found.missing_day is some(day) { return @is_earliest_needed(day, reminders, from, until) }
  (every reminder in reminders { @has_dates_for(reminder, from, until) })
    and if found.is_too_far {
      any reminder in reminders { @rings_too_far(reminder, from, until) }
    } else {
      (not found.alarms.is_empty() or @are_quiet(reminders, from, until)) and every alarm: Alarm {
        found.alarms.count_of(alarm) == @times_due(alarm, reminders, from, until)
      }
    }
}

// Whether these are the earlier findings, with those for one more reminder.
spec fn Town.adds_findings(
  self,
  found: Findings,
  earlier: Findings,
  reminder: Reminder,
  from: Int,
  until: Int,
) -> Bool {
  (every day: Int {
    is_missing =
      earlier.missing_day == day or (not @has(day) and @could_ring(day, reminder, from, until))
    if is_missing {
      found.missing_day is some(first) and first <= day
    } else {
      found.missing_day != day
    }
  })
    and (found.is_too_far == earlier.is_too_far
      or (found.is_too_far and @rings_too_far(reminder, from, until)))
    and if found.missing_day is none and not found.is_too_far {
      (not found.alarms.is_empty()
          or (earlier.alarms.is_empty() and @is_quiet(reminder, from, until)))
        and every alarm: Alarm {
          found.alarms.count_of(alarm)
            == earlier.alarms.count_of(alarm)
              + Int(alarm.reminder == reminder and @is_due(alarm, from, until))
        }
    }
}

spec fn Town.are_quiet_until(self, ends: [Int?], reminders: [Reminder], from: Int) -> Bool {
  ends.size == reminders.size
    and every i in 0..ends.size { @is_quiet_until(ends[i], reminders[i], from) }
}

// Whether a reminder has no alarm from `from` up to `end`, and then has one or needs a missing
// date. It can only need one sooner by as much as two dates overlap. With no end, it's finished.
// An end is always far enough inside an Instant's range for a window to close just after it.
spec fn Town.is_quiet_until(self, end: Int?, reminder: Reminder, from: Int) -> Bool {
  until = end else return @is_finished(reminder, from)
  from <= until < 1 << 61
    and @is_quiet(reminder, from, until)
    and @has_dates_for(reminder, from, until - 60_000_000 * @reach.overlap())
    and not (@is_quiet(reminder, from, until + 1) and @has_dates_for(reminder, from, until + 1))
    and @sleeps_through(reminder, from, until)
    and @wakes_at(reminder, until)
}

// Whether this is the possible minute of the first day that has one. With none, no day has one,
// which is never so for a daily reminder.
spec fn Town.is_first_possible_minute(self, found: Int?, reminder: Reminder, start: Int) -> Bool {
  if found is none {
    return reminder.days is not none
      and every day: Int { @possible_minute(day, reminder, start) is none }
  }

  any day: Int {
    @possible_minute(day, reminder, start) == found and @has_nothing_before(day, reminder, start)
  }
}

spec fn Town.has_nothing_before(self, end: Int, reminder: Reminder, start: Int) -> Bool {
  every day: Int {
    if day < end { @possible_minute(day, reminder, start) is none }
  }
}

// The first local minute, from `start` on, at which one of a reminder's days has its prayer, or
// could have it if that day is missing.
spec fn Town.possible_minute(self, day: Int, reminder: Reminder, start: Int) -> Int? {
  if not reminder.has_day(day) { return none }
  if @has(day) {
    minute = 1440 * day + try @minute(day, reminder.prayer)
    if minute >= start { minute } else { none }
  } else {
    if 1440 * day + @reach.last >= start { max(start, 1440 * day + @reach.first) } else { none }
  }
}
