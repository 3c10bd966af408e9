// Quick answers for a town whose dates have no gap, whose days are all packed, and whose times all
// stay on their own dates. Anywhere but on its last date, what's next is then today or tomorrow,
// and no date can be missing. Each function here returns none if the general search is needed.

part of town

// From the midnight that starts a town's first date to the one that starts its last. It's empty for
// any other kind of town, and for one with dates that aren't in the almanac.
data Stretch {
  // In minutes since 1970, in UTC.
  start: i32 = 0,
  minutes: u32 = 0,
  // The first date's place in the almanac.
  offset: u16 = 0,
} where Int(offset) * minutes_per_day + minutes <= (almanac.days - 1) * minutes_per_day

spec fn Stretch.is_of(self, calendar: Calendar, zone: Zone) -> Bool {
  first = almanac.first_day + @offset
  calendar.runs_from(first)
    and @start == 1440 * first - 60 * zone.hours_from_utc
    and @minutes == 1440 * (calendar.size - 1)
}

// This is for a town whose survey shows its order.
fn Stretch.of(calendar: Calendar, zone: Zone) -> Stretch {
  claim result.minutes == 0 or result.is_of(calendar, zone)

  (first, last) = calendar.only_run() else return Stretch {}
  if not (almanac.first_day <= first <= last < almanac.first_day + almanac.days) {
    return Stretch {}
  }

  Stretch {
    start: i32(first * minutes_per_day - zone.minutes_from_utc()),
    minutes: u32((last - first) * minutes_per_day),
    offset: u16(first - almanac.first_day),
  }
}

// Returns the whole minutes from the stretch's start to an instant that's in it.
inline fn Stretch.minutes_to(self, instant: Instant) -> u32? {
  // An instant before the start wraps to a huge number. Dividing in two steps is quicker.
  elapsed = u64.wrap(instant - Int(@start) * micros_per_minute)
  minutes = (elapsed >> 8) / (micros_per_minute >> 8)
  if minutes < @minutes { u32(minutes) } else { none }
}

inline fn Town.next_in_stretch(self, now: Moment) -> Event? {
  claim if result is some(event) { @is_next(event, now.micros()) }

  present = try @stretch.minutes_to(now.micros())
  today = present / minutes_per_day
  start = i16(present % minutes_per_day + 1)
  if @times.first_packed_from(today, start) is some((lane, minute)) {
    return @stretch.event(today, Prayer.all[lane], minute)
  }

  (lane, minute) = try @times.first_packed_from(today + 1, 0)
  @stretch.event(today + 1, Prayer.all[lane], minute)
}

inline fn Stretch.event(self, index: u32, prayer: Prayer, minute: Minute) -> Event? {
  require Int(@offset) + index < almanac.days

  Event {
    prayer,
    date: almanac.date_after(Int(@offset) + index),
    time: ClockTime { since_midnight: minute },
    at: try Moment.checked_from_micros(@instant(index, minute)),
  }
}

inline fn Stretch.instant(self, index: u32, minute: Int) -> Int {
  (Int(@start) + Int(index) * minutes_per_day + minute) * micros_per_minute
}

// Returns what `next_alarms` does, if every reminder is daily.
inline fn Town.next_alarms_in_stretch(self, reminders: [Reminder], now: Moment) -> List<Alarm>? {
  claim if result is some(alarms) { @are_next_alarms(alarms, reminders, now.micros()) }

  // Those that are due soonest are all among `reminders[first..end]`, which is usually just one.
  var soonest = Int.max_value(), first: Size = 0, end: Size = 0
  for position, reminder in reminders {
    invariant first <= end <= position
    invariant if position == 0 { soonest == Int.max_value() }
    invariant every i in 0..position {
      @next_due(reminders[i], now) is some(due)
        and if first <= i < end { due.at >= soonest } else { due.at > soonest }
    }

    invariant if position > 0 {
      first < end and @next_due(reminders[first], now) is some(due) and due.at == soonest
    }

    at = (try @next_due(reminder, now)).at
    if at < soonest { first = position }
    if at <= soonest { end = position + 1 }
    soonest = min(soonest, at)
  }

  prove every i in 0..reminders.size { @is_quiet(reminders[i], now.micros() + 1, soonest) }
  prove every i in 0..reminders.size {
    if not (first <= i < end) { @is_quiet(reminders[i], now.micros() + 1, soonest + 1) }
  }

  if end == first + 1 and reminders.get(first) is some(reminder) {
    alarm = try @alarm_in_stretch(reminder, try @next_due(reminder, now))
    proof comes_once(self, alarm, now.micros() + 1)
    prove every other: Alarm {
      if @is_due(other, now.micros() + 1, soonest + 1) {
        reminders.count_of(other.reminder) == if other == alarm { 1 } else { 0 }
      }
    } by {
      prove not reminders[..first].has(other.reminder) and not reminders[end..].has(other.reminder)
    }

    return [alarm]
  }

  var alarms = List<Alarm>()
  for position in first..end {
    invariant every alarm in alarms { alarm.at.micros() == soonest }
    invariant if position > first { alarms.size > 0 }
    invariant every alarm: Alarm {
      alarms.count_of(alarm)
        == @times_due(alarm, reminders[..position], now.micros() + 1, soonest + 1)
    }

    reminder = reminders[position]
    due = try @next_due(reminder, now)
    if due.at == soonest {
      alarm = try @alarm_in_stretch(reminder, due)
      proof comes_once(self, alarm, now.micros() + 1)
      alarms.push(alarm)
    }
  }

  prove every alarm: Alarm {
    if @is_due(alarm, now.micros() + 1, soonest + 1) {
      reminders.count_of(alarm.reminder) == reminders[..end].count_of(alarm.reminder)
    }
  }

  alarms
}

// If neither today nor tomorrow has the prayer, `minute` is the end of tomorrow, and `at` is only
// the earliest that the alarm could be.
data Due { at: Int, index: u32, minute: Int }

spec fn Town.is_next_due(self, due: Due, reminder: Reminder, now: Int) -> Bool {
  day = almanac.first_day + @stretch.offset + due.index
  due.at > now
    and due.at == @midnight(day) + 60_000_000 * due.minute - reminder.before.micros()
    and @is_quiet(reminder, now + 1, due.at)
    and if due.minute == 1440 {
      @has_dates_for(reminder, now + 1, due.at)
    } else {
      @minute(day, reminder.prayer) == due.minute and @has_dates_for(reminder, now + 1, due.at + 1)
    }
}

inline fn Town.next_due(self, reminder: Reminder, now: Moment) -> Due? {
  claim if result is some(due) { @is_next_due(due, reminder, now.micros()) }

  if reminder.days is not none { return none }
  (lane, before) = (Int(reminder.prayer), reminder.before.micros())
  present = try @stretch.minutes_to(now.micros() + before)
  var index = present / minutes_per_day
  var minute = @times.packed_minute_in(index, lane) else 0
  if minute <= present % minutes_per_day {
    index += 1
    minute = @times.packed_minute_in(index, lane) else minutes_per_day
  }

  Due { at: @stretch.instant(index, minute) - before, index, minute }
}

inline fn Town.alarm_in_stretch(self, reminder: Reminder, due: Due) -> Alarm? {
  if not (0 <= due.minute < minutes_per_day) { return none }
  event = try @stretch.event(due.index, reminder.prayer, due.minute)
  Alarm { at: try Moment.checked_from_micros(due.at), reminder, event }
}
