// Works out when reminders are due. Instants here are microseconds since 1970, since arithmetic on
// Moments is clamped at the ends of their range, which could hide a date that's missing.

part of town

const micros_per_minute = 60_000_000

// Asks for an alarm each day, some time before a prayer. If `before` is negative, it comes after.
pub data Reminder { prayer: Prayer, before: Duration = 0s }

pub data Alarm { at: Moment, reminder: Reminder, event: Event }

// Returns the alarms at or after `from` and before `until`, earliest first. So if each window
// starts where the last one ended, no alarm is lost or repeated. It fails if a missing date could
// have an alarm in the window.
pub fn Town.alarms(self, reminders: [Reminder], from: Moment, until: Moment) -> List<Alarm>
    fails Missing {
  claim if succeeds {
    @are_alarms(result, reminders, from.micros(), until.micros())
  }

  claim if fails missing {
    @lacks_alarms(missing, reminders, from.micros(), until.micros())
  }

  @alarms_between(reminders, from.micros(), until.micros())
}

// Returns the first alarm after `now`, and any others at that same moment. The list is only empty
// if there are no reminders. It fails if a missing date could have an alarm as soon as those.
pub fn Town.next_alarms(self, reminders: [Reminder], now: Moment) -> List<Alarm> fails Missing {
  claim if succeeds { @are_next_alarms(result, reminders, now.micros()) }
  claim if fails missing { @lacks_next_alarms(missing, reminders, now.micros()) }

  @next_alarms_in_stretch(reminders, now) else @search_next_alarms(reminders, now)
}

fn Town.search_next_alarms(self, reminders: [Reminder], now: Moment) -> List<Alarm> fails Missing {
  claim if succeeds { @are_next_alarms(result, reminders, now.micros()) }
  claim if fails missing { @lacks_next_alarms(missing, reminders, now.micros()) }

  from = now.micros() + 1
  soonest = reminders.map(reminder => @quiet_until(reminder, from)).min() else return []
  @alarms_between(reminders, from, soonest + 1)
}

// Wide enough for any Moment that's been moved by any Duration.
type Instant = Int where -(1 << 61) <= it <= 1 << 61

fn Town.alarms_between(self, reminders: [Reminder], from: Instant, until: Instant) -> List<Alarm> {
  claim if succeeds { @are_alarms(result, reminders, from, until) }
  claim if succeeds and result.is_empty() { @are_quiet(reminders, from, until) }

  claim if fails missing {
    @lacks_alarms(missing, reminders, from, until)
      or (missing == :outside_calendar
        and not (is_moment(from) and is_moment(until - 1))
        and not @are_quiet(reminders, from, until))
  }

  var alarms = List<Alarm>()
  for done, reminder in reminders {
    invariant if alarms.is_empty() { @are_quiet(reminders[..done], from, until) }
    invariant every earlier in 0..done { @has_dates_for(reminders[earlier], from, until) }
    invariant every alarm: Alarm {
      alarms.count_of(alarm) == @times_due(alarm, reminders[..done], from, until)
    }

    spec found = alarms
    start = @first_minute_from(from + reminder.before.micros())
    end = @first_minute_from(until + reminder.before.micros())
    if start >= end {
      prove @is_quiet(reminder, from, until)
      continue
    }

    last_day = (end - 1 - @reach.first).floor_div(minutes_per_day)
    for day in @first_day_reaching(start)..last_day + 1 {
      invariant if alarms.is_empty() { found.is_empty() }
      invariant every earlier: Int {
        if earlier < day and @could_ring(earlier, reminder, from, until) { @has(earlier) }
      }

      invariant every earlier: Int {
        if alarms.is_empty()
            and earlier < day
            and @minute(earlier, reminder.prayer) is some(minute) {
          not (start <= 1440 * earlier + minute < end)
        }
      }

      invariant every alarm: Alarm {
        is_added = alarm.reminder == reminder and alarm.event.date.day_number() < day
        alarms.count_of(alarm)
          == found.count_of(alarm) + Int(is_added and @is_due(alarm, from, until))
      }

      prove @could_ring_at(day, reminder, max(start - 1440 * day, @reach.first), from, until)
      minute = @times.minute_in(@index_of(day), Int(reminder.prayer)) else continue
      if start <= day * minutes_per_day + minute < end {
        prove @instant(day, reminder.prayer) is not none and not @is_quiet(reminder, from, until)
        event = @event(day, reminder.prayer, minute)
        at = Moment.checked_from_micros(event.at.micros() - reminder.before.micros())
          else fail Missing.outside_calendar
        alarms.push(Alarm { at, reminder, event })
      }
    }

    // The days on either side of those can't reach the window.
    prove if alarms.is_empty() { @is_quiet(reminder, from, until) }
  }

  alarms.sort_by(alarm => alarm.at)
  alarms
}

// Returns the first instant, at or after `from`, at which a reminder is due or a missing date could
// make it due.
fn Town.quiet_until(self, reminder: Reminder, from: Instant) -> Int {
  require from.abs() <= (1 << 59) + 1
  claim result.abs() < 1 << 61
  claim result >= from and @is_quiet(reminder, from, result)
  claim not (@is_quiet(reminder, from, result + 1) and @has_dates_for(reminder, from, result + 1))

  start = @first_minute_from(from + reminder.before.micros())
  found = @first_possible_minute(reminder.prayer, start)
  spec quiet = @midnight(0) + 60_000_000 * found - reminder.before.micros()
  prove every day: Int {
    if @reach.first <= found - 1440 * day <= @reach.last {
      @could_ring(day, reminder, from, quiet + 1)
    }
  } by {
    prove @could_ring_at(day, reminder, found - 1440 * day, from, quiet + 1)
  }

  (found - @zone.minutes_from_utc()) * micros_per_minute - reminder.before.micros()
}

fn Town.first_possible_minute(self, prayer: Prayer, start: Int) -> Int {
  require start.abs() < 1 << 40
  claim start <= result <= max(start, 1 << 32)
  claim every day: Int {
    if @minute(day, prayer) is some(minute) { not (start <= 1440 * day + minute < result) }
  }

  claim any day: Int {
    if @has(day) {
      @minute(day, prayer) == result - 1440 * day
    } else {
      @reach.first <= result - 1440 * day <= @reach.last
    }
  }

  var day = @first_day_reaching(start)
  while @calendar.position(day) is some(index) {
    invariant every earlier: Int {
      if earlier < day and @minute(earlier, prayer) is some(minute) {
        1440 * earlier + minute < start
      }
    }

    decreases (1 << 32) - day

    if @times.minute_in(index, Int(prayer)) is some(minute)
        and day * minutes_per_day + minute >= start {
      return day * minutes_per_day + minute
    }

    day += 1
  }

  max(start, day * minutes_per_day + @reach.first)
}

// Returns the first local minute that begins at an instant or after it.
fn Town.first_minute_from(self, micros: Int) -> Int {
  micros.ceil_div(micros_per_minute) + @zone.minutes_from_utc()
}
