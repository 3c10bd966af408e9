// Reminders, and the alarms that they have in a window of time.

part of town

// Asks for an alarm some time before a prayer, on each of its days, or daily if none are chosen. If
// `before` is negative, it comes after. The date that counts is that of the prayer's schedule, and
// not the one on which the alarm rings.
pub data Reminder { prayer: Prayer, before: Duration = 0s, days: ChosenDays? = none }

pub data Alarm { at: Moment, reminder: Reminder, event: Event }

// An app can't print a package's record by its parts if it may hold a list, so these do that for
// it. A type that has its own text has to say that it can still be saved.
pub Reminder is Shown {
  fn text(self) -> Text {
    chosen = if @days is some(days) { ", days: {days}" } else { "" }
    "Reminder \{ prayer: {@prayer}, before: {@before}{chosen} }"
  }
}

pub Alarm is Shown {
  fn text(self) -> Text {
    "Alarm \{ at: {@at}, reminder: {@reminder}, event: {@event} }"
  }
}

pub Reminder is Bytes
pub Alarm is Bytes

// Returns the first of a reminder's days that's `start` or later, unless they're over by then.
inline fn Reminder.first_day_from(self, start: Int) -> Int? {
  require start.abs() < search_limit

  if @days is some(days) { days.first_from(start) } else { start }
}

// Returns the alarms at or after `from` and before `until`, earliest first. So if each window
// starts where the last one ended, no alarm is lost or repeated. It fails with the earliest
// missing date that could have an alarm in the window, if there is one.
pub fn Town.alarms(self, reminders: [Reminder], from: Moment, until: Moment) -> List<Alarm>
    fails Missing {
  claim if succeeds {
    @are_alarms(result, reminders, from.micros(), until.micros())
  }

  claim if fails missing {
    @is_window_report(missing, reminders, from.micros(), until.micros())
  }

  var found = Findings {}
  for done, reminder in reminders {
    invariant @are_findings(found, reminders[..done], from.micros(), until.micros())

    @search_window(reminder, from.micros(), until.micros(), edit found)
  }

  var alarms = found.into_alarms()
  alarms.sort_by(alarm => alarm.at)
  alarms
}

// What the search of a window has found so far. It goes on after one reminder has failed, so that
// what's reported doesn't depend on their order.
data Findings {
  // These are incomplete if the search has failed.
  alarms: List<Alarm> = [],
  // The earliest missing day that could have an alarm in the window.
  missing_day: Int? = none,
  // Whether an alarm in the window is too far off to be a Moment.
  is_too_far: Bool = false,
}

inline fn Findings.into_alarms(take self) -> List<Alarm> fails Missing {
  if @missing_day is some(day) { fail Missing.date(date_of(day)) }
  if @is_too_far { fail :outside_calendar }
  take @alarms
}

// Goes through those of a reminder's days that can reach a window, as far as the first that's
// missing, and adds to what has been found.
inline fn Town.search_window(
  self,
  reminder: Reminder,
  from: Instant,
  until: Instant,
  edit found: Findings,
) {
  claim succeeds and @adds_findings(found, old found, reminder, from, until)

  start = @first_minute_from(from + reminder.before.micros())
  end = @first_minute_from(until + reminder.before.micros())
  if start >= end { return }

  // Once a day is missing no alarms will be given, so all that's left to find is an earlier one.
  known_gap = found.missing_day
  end_day = min((end - @reach.first).ceil_div(minutes_per_day), known_gap else Int.max_value())
  var next = @first_day_reaching(start)
  while reminder.first_day_from(next) is some(day) and day < end_day {
    invariant @first_day_reaching(start) <= next <= max(@first_day_reaching(start), calendar_end)
    invariant found.missing_day == known_gap
    invariant if found.is_too_far != (old found).is_too_far {
      found.is_too_far and @rings_too_far(reminder, from, until)
    }

    invariant every earlier: Int {
      if earlier < next and @could_ring(earlier, reminder, from, until) { @has(earlier) }
    }

    invariant if known_gap is none and not found.is_too_far and found.alarms.is_empty() {
      (old found).alarms.is_empty() and every earlier: Int {
        if earlier < next
            and reminder.has_day(earlier)
            and @minute(earlier, reminder.prayer) is some(minute) {
          not (start <= 1440 * earlier + minute < end)
        }
      }
    }

    invariant if known_gap is none and not found.is_too_far {
      every alarm: Alarm {
        is_added = alarm.reminder == reminder and alarm.event.date.day_number() < next
        found.alarms.count_of(alarm)
          == (old found).alarms.count_of(alarm) + Int(is_added and @is_due(alarm, from, until))
      }
    }

    decreases end_day - next

    prove @could_ring_at(day, reminder, max(start - 1440 * day, @reach.first), from, until)
    index = @calendar.position(day) else {
      found.missing_day = day
      return
    }

    if known_gap is not none {
      next = @calendar.end_of_run(day)
      continue
    }

    next = day + 1
    minute = @times.minute_in(index, Int(reminder.prayer)) else continue
    if start <= day * minutes_per_day + minute < end {
      event = @event(day, reminder.prayer, minute)
      match Moment.checked_from_micros(event.at.micros() - reminder.before.micros()) {
        some(at) => found.alarms.push(Alarm { at, reminder, event })
        none => found.is_too_far = true
      }
    }
  }
}
