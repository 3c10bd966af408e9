// Works out when reminders are due. Instants here are microseconds since 1970, since arithmetic on
// Moments is clamped at the ends of their range, which could hide a date that's missing.

part of town

const micros_per_minute = 60_000_000

// Asks for an alarm some time before a prayer, on each of its days, or daily if none are chosen. If
// `before` is negative, it comes after. The date that counts is that of the prayer's schedule, and
// not the one on which the alarm rings.
pub data Reminder { prayer: Prayer, before: Duration = 0s, days: ChosenDays? = none }

pub data Alarm { at: Moment, reminder: Reminder, event: Event }

// An app can't print a package's record by its parts if it may hold a list, so these do that for
// it. A type that has its own text has to say that it can still be saved.
pub Reminder is Shown {
  fn text(self) -> Text {
    chosen = if @days is some(days) { ", days: {days}" } else { "" }
    "Reminder \{ prayer: {@prayer}, before: {@before}{chosen} }"
  }
}

pub Alarm is Shown {
  fn text(self) -> Text {
    "Alarm \{ at: {@at}, reminder: {@reminder}, event: {@event} }"
  }
}

pub Reminder is Bytes
pub Alarm is Bytes

// Returns the first of a reminder's days that's `start` or later, unless they're over by then.
inline fn Reminder.first_day_from(self, start: Int) -> Int? {
  require start.abs() < 1 << 40

  if @days is some(days) { days.first_from(start) } else { start }
}

// Returns the alarms at or after `from` and before `until`, earliest first. So if each window
// starts where the last one ended, no alarm is lost or repeated. It fails with the earliest
// missing date that could have an alarm in the window, if there is one.
pub fn Town.alarms(self, reminders: [Reminder], from: Moment, until: Moment) -> List<Alarm>
    fails Missing {
  claim if succeeds {
    @are_alarms(result, reminders, from.micros(), until.micros())
  }

  claim if fails missing {
    @lacks_alarms(missing, reminders, from.micros(), until.micros())
      and @is_earliest(missing, reminders, from.micros(), until.micros())
  }

  @alarms_between(reminders, from.micros(), until.micros())
}

// Returns the first alarm after `now`, and any others at that same moment. The list is only empty
// if no reminder can ever ring again. It fails if a missing date could have an alarm as soon as
// those, and names the one that's needed soonest, or the earliest of several.
pub fn Town.next_alarms(self, reminders: [Reminder], now: Moment) -> List<Alarm> fails Missing {
  claim if succeeds { @are_next_alarms(result, reminders, now.micros()) }
  claim if fails missing { @lacks_next_alarms(missing, reminders, now.micros()) }
  claim if fails missing { @is_needed_soonest(missing, reminders, now.micros()) }
  claim if succeeds {
    every missing: Missing { not @lacks_next_alarms(missing, reminders, now.micros()) }
  } by {
    nothing_is_lacking(self, result, reminders, now.micros())
  }

  @next_alarms_in_stretch(reminders, now) else @search_next_alarms(reminders, now)
}

fn Town.search_next_alarms(self, reminders: [Reminder], now: Moment) -> List<Alarm> fails Missing {
  claim if succeeds { @are_next_alarms(result, reminders, now.micros()) }
  claim if fails missing { @lacks_next_alarms(missing, reminders, now.micros()) }
  claim if fails missing { @is_needed_soonest(missing, reminders, now.micros()) }

  from = now.micros() + 1
  soonest = reminders.filter_map(reminder => @quiet_until(reminder, from)).min() else return []

  prove @are_quiet(reminders, from, soonest)
  prove @is_first_stop(soonest, reminders, from)
  alarms = @alarms_between(reminders, from, soonest + 1)
  proof share_a_moment(self, alarms, reminders, from, soonest)
  alarms
}

// Wide enough for any Moment that's been moved by any Duration.
type Instant = Int where -(1 << 61) <= it <= 1 << 61

fn Town.alarms_between(self, reminders: [Reminder], from: Instant, until: Instant) -> List<Alarm> {
  claim if succeeds { @are_alarms(result, reminders, from, until) }
  claim if succeeds and result.is_empty() { @are_quiet(reminders, from, until) }

  claim if fails missing {
    @lacks_alarms(missing, reminders, from, until)
      or (missing == :outside_calendar
        and not (is_moment(from) and is_moment(until - 1))
        and not @are_quiet(reminders, from, until))
  }

  claim if fails missing { @is_earliest(missing, reminders, from, until) }

  var alarms = List<Alarm>()
  for done, reminder in reminders {
    invariant if alarms.is_empty() { @are_quiet(reminders[..done], from, until) }
    invariant every earlier in 0..done { @has_dates_for(reminders[earlier], from, until) }
    invariant every alarm: Alarm {
      alarms.count_of(alarm) == @times_due(alarm, reminders[..done], from, until)
    }

    spec found = alarms
    start = @first_minute_from(from + reminder.before.micros())
    end = @first_minute_from(until + reminder.before.micros())
    if start >= end {
      prove @is_quiet(reminder, from, until)
      continue
    }

    last_day = (end - 1 - @reach.first).floor_div(minutes_per_day)
    var next = @first_day_reaching(start)
    while reminder.first_day_from(next) is some(day) and day <= last_day {
      invariant @first_day_reaching(start) <= next <= max(@first_day_reaching(start), last_day + 1)
      invariant every earlier: Int {
        if earlier < next and @could_ring(earlier, reminder, from, until) { @has(earlier) }
      }

      invariant every earlier: Int {
        if alarms.is_empty()
            and earlier < next
            and reminder.has_day(earlier)
            and @minute(earlier, reminder.prayer) is some(minute) {
          not (start <= 1440 * earlier + minute < end)
        }
      }

      invariant every alarm: Alarm {
        is_added = alarm.reminder == reminder and alarm.event.date.day_number() < next
        alarms.count_of(alarm)
          == found.count_of(alarm) + Int(is_added and @is_due(alarm, from, until))
      }

      decreases last_day - next

      next = day + 1
      prove @could_ring_at(day, reminder, max(start - 1440 * day, @reach.first), from, until)
      index = @calendar.position(day) else fail @missing_for(reminders, from, until)
      minute = @times.minute_in(index, Int(reminder.prayer)) else continue
      if start <= day * minutes_per_day + minute < end {
        event = @event(day, reminder.prayer, minute)
        at = Moment.checked_from_micros(event.at.micros() - reminder.before.micros())
          else fail @missing_for(reminders, from, until)
        alarms.push(Alarm { at, reminder, event })
      }
    }

    // Its days on either side of those can't reach the window.
    prove if alarms.is_empty() { @is_quiet(reminder, from, until) }
  }

  alarms.sort_by(alarm => alarm.at)
  alarms
}

// Returns what to report for a window whose alarms can't be given. All the reminders have a say, so
// that it doesn't matter which of them was found to fail first.
fn Town.missing_for(self, reminders: [Reminder], from: Instant, until: Instant) -> Missing {
  claim @is_earliest(result, reminders, from, until)

  days = reminders.filter_map(reminder => @first_missing_day(reminder, from, until))

  // If no day is missing, an alarm is too far off to be a Moment.
  earliest = days.min() else return :outside_calendar
  prove @lacks_first(earliest, reminders, from, until)
  Missing.date(date_of(earliest)) catch outside { outside }
}

// Returns the first of a reminder's days that's missing, and could have an alarm in the window.
fn Town.first_missing_day(self, reminder: Reminder, from: Instant, until: Instant) -> Int? {
  claim if result is some(day) { not @has(day) and @could_ring(day, reminder, from, until) }
  claim every day: Int {
    if not @has(day) and @could_ring(day, reminder, from, until) {
      result is some(first) and first <= day
    }
  }

  start = @first_minute_from(from + reminder.before.micros())
  end = @first_minute_from(until + reminder.before.micros())
  if start >= end { return none }

  last_day = (end - 1 - @reach.first).floor_div(minutes_per_day)
  var next = @first_day_reaching(start)
  while reminder.first_day_from(next) is some(day) and day <= last_day {
    invariant @first_day_reaching(start) <= next <= max(@first_day_reaching(start), last_day + 1)

    // The days that it has passed are stored, if the window needs them.
    invariant every earlier: Int {
      if earlier < next and @could_ring(earlier, reminder, from, until) { @has(earlier) }
    }

    decreases last_day - next

    prove @could_ring_at(day, reminder, max(start - 1440 * day, @reach.first), from, until)
    if @calendar.position(day) is none { return day }
    next = day + 1
  }

  none
}

// Returns the first instant, at or after `from`, at which a reminder is due or a missing date could
// make it due. Returns none if that never happens.
fn Town.quiet_until(self, reminder: Reminder, from: Instant) -> Int? {
  require from.abs() <= (1 << 59) + 1
  claim if result is none { @is_finished(reminder, from) }
  claim if result is some(end) {
    end.abs() < 1 << 61
      and end >= from
      and @is_quiet(reminder, from, end)
      and @has_dates_for(reminder, from, end - 60_000_000 * @reach.overlap())
      and not (@is_quiet(reminder, from, end + 1) and @has_dates_for(reminder, from, end + 1))
  }

  claim if result is some(end) {
    @has_no_stop(reminder, from, end) and @stops_at(reminder, end)
  }

  start = @first_minute_from(from + reminder.before.micros())
  found = try @first_possible_minute(reminder, start)
  spec quiet = @midnight(0) + 60_000_000 * found - reminder.before.micros()
  prove every day: Int {
    if reminder.has_day(day) and @reach.first <= found - 1440 * day <= @reach.last {
      @could_ring(day, reminder, from, quiet + 1)
    }
  } by {
    prove @could_ring_at(day, reminder, found - 1440 * day, from, quiet + 1)
  }

  (found - @zone.minutes_from_utc()) * micros_per_minute - reminder.before.micros()
}

fn Town.first_possible_minute(self, reminder: Reminder, start: Int) -> Int? {
  require start.abs() < 1 << 40
  claim if result is some(found) { start <= found <= max(start + 14 * 1440, 1 << 32) }
  claim every day: Int {
    if reminder.has_day(day)
        and @minute(day, reminder.prayer) is some(minute)
        and start <= 1440 * day + minute {
      result is some(found) and found <= 1440 * day + minute
    }
  }

  claim every day: Int {
    if reminder.has_day(day) and not @has(day) and start <= 1440 * day + @reach.last {
      result is some(found) and found <= max(start, 1440 * day + @reach.first + @reach.overlap())
    }
  }

  // It only goes past the start of a missing date for an earlier date's time.
  claim every day: Int {
    if reminder.has_day(day)
        and not @has(day)
        and start <= 1440 * day + @reach.last
        and result is some(found)
        and found > max(start, 1440 * day + @reach.first) {
      any earlier: Int {
        earlier < day
          and reminder.has_day(earlier)
          and @minute(earlier, reminder.prayer) == found - 1440 * earlier
      }
    }
  }

  claim if result is some(found) {
    any day: Int {
      reminder.has_day(day)
        and if @has(day) {
          @minute(day, reminder.prayer) == found - 1440 * day
        } else {
          @reach.first <= found - 1440 * day <= @reach.last and every earlier: Int {
            if earlier < day
                and reminder.has_day(earlier)
                and @minute(earlier, reminder.prayer) is some(minute) {
              1440 * earlier + minute < start
            }
          }
        }
    }
  } else {
    reminder.days is not none and every day: Int {
      if reminder.has_day(day) and start <= 1440 * day + @reach.last { @has(day) }
    }
  }

  var next = @first_day_reaching(start)
  while reminder.first_day_from(next) is some(day) {
    invariant @first_day_reaching(start) <= next <= max(@first_day_reaching(start), 2_932_897)
    invariant every earlier: Int {
      if @first_day_reaching(start) <= earlier < next and reminder.has_day(earlier) {
        @has(earlier)
      }
    }

    invariant every earlier: Int {
      if earlier < next
          and reminder.has_day(earlier)
          and @minute(earlier, reminder.prayer) is some(minute) {
        1440 * earlier + minute < start
      }
    }

    decreases (1 << 32) - next

    index = @calendar.position(day) else return max(start, day * minutes_per_day + @reach.first)
    if @times.minute_in(index, Int(reminder.prayer)) is some(minute)
        and day * minutes_per_day + minute >= start {
      return day * minutes_per_day + minute
    }

    next = day + 1
  }

  none
}

// Returns the first local minute that begins at an instant or after it.
fn Town.first_minute_from(self, micros: Int) -> Int {
  micros.ceil_div(micros_per_minute) + @zone.minutes_from_utc()
}
