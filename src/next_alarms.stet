// Finds the soonest alarms. It first works out how long each reminder is quiet for, and then
// searches the window that ends with the shortest of those waits.

part of town

// Returns the first alarm after `now`, and any others at that same moment. The list is only empty
// if no reminder can ever ring again. It fails if a missing date could have an alarm as soon as
// those, and names the one that's needed soonest, or the earliest of several.
pub fn Town.next_alarms(self, reminders: [Reminder], now: Moment) -> List<Alarm> fails Missing {
  claim if succeeds { @are_next_alarms(result, reminders, now.micros()) }
  claim if fails missing { @is_next_alarms_report(missing, reminders, now.micros()) }
  claim if succeeds {
    every missing: Missing { not @is_next_alarms_report(missing, reminders, now.micros()) }
  } by {
    nothing_is_lacking(self, result, reminders, now.micros())
  }

  @next_alarms_in_stretch(reminders, now) else @search_next_alarms(reminders, now)
}

fn Town.search_next_alarms(self, reminders: [Reminder], now: Moment) -> List<Alarm> fails Missing {
  @next_alarms_given(@each_quiet_until(reminders, now), reminders, now)
}

// Returns what `next_alarms` does, given the instant that each reminder is quiet until. A batch
// keeps those from one moment to the next.
fn Town.next_alarms_given(self, quiet: [Int?], reminders: [Reminder], now: Moment) -> List<Alarm>
    fails Missing {
  proved require @are_quiet_until(quiet, reminders, now.micros() + 1)
  claim if succeeds { @are_next_alarms(result, reminders, now.micros()) }
  claim if fails missing { @is_next_alarms_report(missing, reminders, now.micros()) }

  // A reminder that's finished counts as the latest, so it only comes first if they all are.
  some(some(soonest)) = quiet.min_by(end => end else Int.max_value()) else return []
  from = now.micros() + 1
  prove @are_quiet(reminders, from, soonest)
  prove @is_first_waking(soonest, reminders, from)

  var found = Findings {}
  for position, reminder in reminders {
    invariant @are_findings(found, reminders[..position], from, soonest + 1)

    // Where dates overlap, a reminder can need a missing one a little before its stored alarm.
    if quiet[position] is some(end) and end - @reach.overlap() * micros_per_minute <= soonest {
      @search_window(reminder, from, soonest + 1, edit found)
    }
  }

  alarms = found.into_alarms()
  proof share_a_moment(self, alarms, reminders, from, soonest)
  alarms
}

inline fn Town.each_quiet_until(self, reminders: [Reminder], now: Moment) -> List<Int?> {
  claim @are_quiet_until(result, reminders, now.micros() + 1)

  reminders.map(reminder => @quiet_until(reminder, now))
}

// Returns the first instant after `now` at which a reminder rings or could ring for a missing date,
// or none if it never will. A missing date only counts once the reminder's earlier dates have rung.
// So where times cross midnight, that date can be needed a little before the instant returned.
fn Town.quiet_until(self, reminder: Reminder, now: Moment) -> Int? {
  claim @is_quiet_until(result, reminder, now.micros() + 1)

  from = now.micros() + 1
  start = @first_minute_from(from + reminder.before.micros())
  found = try @first_possible_minute(reminder, start)
  spec quiet = @midnight(0) + 60_000_000 * found - reminder.before.micros()
  prove every day: Int {
    if reminder.has_day(day) and @reach.first <= found - 1440 * day <= @reach.last {
      @could_ring(day, reminder, from, quiet + 1)
    }
  } by {
    prove @could_ring_at(day, reminder, found - 1440 * day, from, quiet + 1)
  }

  (found - @zone.minutes_from_utc()) * micros_per_minute - reminder.before.micros()
}

// Finds the first of a reminder's days that has its prayer at the local minute `start` or later, or
// is missing and could have. Returns that time, or for a missing day the soonest that it could be.
// Returns none if the reminder's days run out first.
fn Town.first_possible_minute(self, reminder: Reminder, start: Int) -> Int? {
  require start.abs() < search_limit
  claim @is_first_possible_minute(result, reminder, start)

  // Past the calendar, every day is missing and none is left out, so it stops within a week there.
  claim if result is some(found) {
    start <= found <= max(start, calendar_end * minutes_per_day) + 7 * minutes_per_day
  }

  var next = @first_day_reaching(start)
  while reminder.first_day_from(next) is some(day) {
    invariant @first_day_reaching(start) <= next <= max(@first_day_reaching(start), calendar_end)
    invariant @has_nothing_before(next, reminder, start)
    decreases calendar_end - next

    index = @calendar.position(day) else return max(start, day * minutes_per_day + @reach.first)
    if @times.minute_in(index, Int(reminder.prayer)) is some(minute)
        and day * minutes_per_day + minute >= start {
      return day * minutes_per_day + minute
    }

    next = day + 1
  }

  none
}
