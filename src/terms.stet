// The terms that a town's claims are stated in. A `day` is a date's number.

part of town

internal spec fn Town.has(self, day: Int) -> Bool { @calendar.position(day) is not none }

// What `published` gives, in minutes since the day's midnight.
internal spec fn Town.published_minute(self, day: Int, prayer: Prayer) -> Int? {
  @times.days.on(@calendar, day, prayer)
}

// What `schedule` gives.
internal spec fn Town.minute(self, day: Int, prayer: Prayer) -> Int? {
  (try @published_minute(day, prayer)) + @adjustments().get(prayer)
}

internal spec fn Town.publishes(self, schedule: Schedule) -> Bool {
  @has(schedule.date.day_number()) and every prayer: Prayer {
    @published_minute(schedule.date.day_number(), prayer) == schedule.minute(prayer)
  }
}

internal spec fn Town.stays_in_order_with(self, adjustments: Adjustments) -> Bool {
  order.is_kept(@calendar, @times.days, to_shifts(adjustments))
}

internal spec fn Town.differs_only_in_adjustments(self, other: Town) -> Bool {
  @name == other.name
    and @zone == other.zone
    and @calendar == other.calendar
    and @times.days == other.times.days
}

// Whether the town has these schedules, no other date and no adjustments.
internal spec fn Town.is_new(self, name: Str, zone: Zone, schedules: [Schedule]) -> Bool {
  @is_unadjusted(name, zone)
    and (every schedule in schedules { @publishes(schedule) })
    and every day: Int { @has(day) == edition.has_day(schedules, day) }
}

// Whether the town has these schedules, and is otherwise as it was.
internal spec fn Town.is_update(self, earlier: Town, schedules: [Schedule]) -> Bool {
  @has_settings_of(earlier) and @has_updated_times(earlier, schedules)
}

// The same, whatever its adjustments are.
internal spec fn Town.has_updated_times(self, earlier: Town, schedules: [Schedule]) -> Bool {
  (every schedule in schedules { @publishes(schedule) })
    and every day: Int { edition.has_day(schedules, day) or @has_day_of(earlier, day) }
}

internal spec fn Town.extends(self, earlier: Town) -> Bool {
  @has_settings_of(earlier) and every day: Int {
    if earlier.has(day) { @has(day) }
  }
}

internal spec fn Town.is_unadjusted(self, name: Str, zone: Zone) -> Bool {
  @name == name and @zone == zone and @adjustments() == Adjustments {}
}

internal spec fn Town.has_settings_of(self, other: Town) -> Bool {
  @name == other.name and @zone == other.zone and @adjustments() == other.adjustments()
}

// Whether both towns lack this day, or both have the same published times for it.
internal spec fn Town.has_day_of(self, other: Town, day: Int) -> Bool {
  @has(day) == other.has(day) and every prayer: Prayer {
    @published_minute(day, prayer) == other.published_minute(day, prayer)
  }
}

internal spec fn Town.holds(self, edition: Edition) -> Bool {
  every day: Int { @has_day_in(edition, day) }
}

internal spec fn Town.holds_over(self, edition: Edition, earlier: Town) -> Bool {
  every day: Int {
    if edition.has(day) { @has_day_in(edition, day) } else { @has_day_of(earlier, day) }
  }
}

spec fn Town.has_day_in(self, edition: Edition, day: Int) -> Bool {
  @has(day) == edition.has(day) and every prayer: Prayer {
    @published_minute(day, prayer) == edition.minute(day, prayer)
  }
}

// When a day starts on the town's clock, in microseconds since 1970 in UTC.
spec fn Town.midnight(self, day: Int) -> Int { (24 * day - @zone.hours_from_utc) * 3_600_000_000 }

spec fn Town.day_at(self, instant: Int) -> Int {
  (instant - @midnight(0)).floor_div(24 * 3_600_000_000)
}

// When one of the town's times comes, in microseconds since 1970 in UTC.
spec fn Town.instant(self, day: Int, prayer: Prayer) -> Int? {
  @midnight(day) + 60_000_000 * (try @minute(day, prayer))
}

// Whether an event has the time that's in its date's schedule, and the moment which that time is.
spec fn Town.has_event(self, event: Event) -> Bool {
  day = event.date.day_number()
  @minute(day, event.prayer) == Int(event.time.since_midnight)
    and @instant(day, event.prayer) == event.at.micros()
}

spec fn reports(missing: Missing, day: Int) -> Bool {
  match missing {
    :date(date) => date.day_number() == day
    :outside_calendar => DayNumber.of(day) is none
    :town(_) => false
  }
}

// Whether an event is the town's first after `now`, with no date missing on the way to it.
spec fn Town.is_next(self, event: Event, now: Int) -> Bool {
  @has_event(event)
    and event.at.micros() > now
    and @is_over_before(event.date.day_number(), now)
    and every day: Int {
      every prayer: Prayer {
        if @instant(day, prayer) is some(at) and at > now { event.at.micros() <= at }
      }
    }
}

// Whether this is the first missing date that's still open, and no time is left before it.
spec fn Town.is_countdown_report(self, missing: Missing, now: Int) -> Bool {
  any day: Int {
    reports(missing, day) and not @has(day) and @is_open(day, now) and @is_over_before(day, now)
  }
}

// Whether a day is today or later, or could have a time that has crossed midnight and is to come.
spec fn Town.is_open(self, day: Int, now: Int) -> Bool {
  now < @midnight(day + 1) or now < @midnight(day) + 60_000_000 * @reach.last
}

// Whether the days before this one are known to have no time after `now`.
spec fn Town.is_over_before(self, end: Int, now: Int) -> Bool {
  every day: Int {
    if day < end {
      (@has(day) or not @is_open(day, now)) and every prayer: Prayer {
        if @instant(day, prayer) is some(at) { at <= now }
      }
    }
  }
}

spec fn Reminder.has_day(self, day: Int) -> Bool {
  if @days is some(days) { days.has_day(day) } else { true }
}

// Whether these are all the alarms in a window, earliest first, and no missing date could add one.
spec fn Town.are_alarms(
  self,
  alarms: [Alarm],
  reminders: [Reminder],
  from: Int,
  until: Int,
) -> Bool {
  (every alarm: Alarm {
    alarms.count_of(alarm) == @times_due(alarm, reminders, from, until)
  })
    and (every i in 1..alarms.size { alarms[i - 1].at <= alarms[i].at })
    and every reminder in reminders { @has_dates_for(reminder, from, until) }
}

// An alarm that's due comes once, unless its reminder was asked for more often, or not at all.
spec fn Town.times_due(self, alarm: Alarm, reminders: [Reminder], from: Int, until: Int) -> Int {
  if @is_due(alarm, from, until) { reminders.count_of(alarm.reminder) } else { 0 }
}

spec fn Town.is_due(self, alarm: Alarm, from: Int, until: Int) -> Bool {
  @has_event(alarm.event)
    and alarm.event.prayer == alarm.reminder.prayer
    and alarm.reminder.has_day(alarm.event.date.day_number())
    and alarm.at.micros() == alarm.event.at.micros() - alarm.reminder.before.micros()
    and from <= alarm.at.micros() < until
}

spec fn Town.has_dates_for(self, reminder: Reminder, from: Int, until: Int) -> Bool {
  every day: Int {
    if @could_ring(day, reminder, from, until) { @has(day) }
  }
}

// Whether this is what a window has to report in place of its alarms. That's the earliest missing
// date that it needs, or if it needs none, that an alarm is too far off to be a Moment.
spec fn Town.is_window_report(
  self,
  missing: Missing,
  reminders: [Reminder],
  from: Int,
  until: Int,
) -> Bool {
  (any day: Int {
    reports(missing, day) and @is_earliest_needed(day, reminders, from, until)
  })
    or (missing == :outside_calendar
      and (every reminder in reminders { @has_dates_for(reminder, from, until) })
      and any reminder in reminders { @rings_too_far(reminder, from, until) })
}

spec fn Town.is_earliest_needed(
  self,
  day: Int,
  reminders: [Reminder],
  from: Int,
  until: Int,
) -> Bool {
  @needs_missing_day(day, reminders, from, until) and every other: Int {
    if @needs_missing_day(other, reminders, from, until) { day <= other }
  }
}

spec fn Town.needs_missing_day(
  self,
  day: Int,
  reminders: [Reminder],
  from: Int,
  until: Int,
) -> Bool {
  not @has(day) and any reminder in reminders { @could_ring(day, reminder, from, until) }
}

// Whether this is one of a reminder's days, and a time anywhere in its reach would have its alarm
// in the window.
spec fn Town.could_ring(self, day: Int, reminder: Reminder, from: Int, until: Int) -> Bool {
  reminder.has_day(day) and any minute in @reach.first..@reach.last + 1 {
    @could_ring_at(day, reminder, minute, from, until)
  }
}

spec fn Town.could_ring_at(
  self,
  day: Int,
  reminder: Reminder,
  minute: Int,
  from: Int,
  until: Int,
) -> Bool {
  from <= @midnight(day) + 60_000_000 * minute - reminder.before.micros() < until
}

// Whether one of a reminder's alarms in the window is too far off to be a Moment.
spec fn Town.rings_too_far(self, reminder: Reminder, from: Int, until: Int) -> Bool {
  any day: Int {
    reminder.has_day(day)
      and @instant(day, reminder.prayer) is some(at)
      and from <= at - reminder.before.micros() < until
      and not is_moment(at - reminder.before.micros())
  }
}

// Whether this is what a search of the window finds for these reminders.
spec fn Town.are_findings(
  self,
  found: Findings,
  reminders: [Reminder],
  from: Int,
  until: Int,
) -> Bool {
  if found.missing_day is some(day) { return @is_earliest_needed(day, reminders, from, until) }
  (every reminder in reminders { @has_dates_for(reminder, from, until) })
    and if found.is_too_far {
      any reminder in reminders { @rings_too_far(reminder, from, until) }
    } else {
      (not found.alarms.is_empty() or @are_quiet(reminders, from, until)) and every alarm: Alarm {
        found.alarms.count_of(alarm) == @times_due(alarm, reminders, from, until)
      }
    }
}

// Whether these are the earlier findings, with those for one more reminder.
spec fn Town.adds_findings(
  self,
  found: Findings,
  earlier: Findings,
  reminder: Reminder,
  from: Int,
  until: Int,
) -> Bool {
  (every day: Int {
    is_missing =
      earlier.missing_day == day or (not @has(day) and @could_ring(day, reminder, from, until))
    if is_missing {
      found.missing_day is some(first) and first <= day
    } else {
      found.missing_day != day
    }
  })
    and (found.is_too_far == earlier.is_too_far
      or (found.is_too_far and @rings_too_far(reminder, from, until)))
    and if found.missing_day is none and not found.is_too_far {
      (not found.alarms.is_empty()
          or (earlier.alarms.is_empty() and @is_quiet(reminder, from, until)))
        and every alarm: Alarm {
          found.alarms.count_of(alarm)
            == earlier.alarms.count_of(alarm)
              + Int(alarm.reminder == reminder and @is_due(alarm, from, until))
        }
    }
}

spec fn is_moment(instant: Int) -> Bool { -(1 << 59) <= instant <= 1 << 59 }

// Whether these are all the alarms from just after `now` up to the moment of the first of them.
spec fn Town.are_next_alarms(self, alarms: [Alarm], reminders: [Reminder], now: Int) -> Bool {
  first = alarms.first() else return every reminder in reminders { @is_finished(reminder, now + 1) }
  @are_alarms(alarms, reminders, now + 1, first.at.micros() + 1)
    and @are_quiet(reminders, now + 1, first.at.micros())
}

// Whether none of a reminder's days, stored or missing, could have its alarm at `from` or later.
// That's never so for a daily one.
spec fn Town.is_finished(self, reminder: Reminder, from: Int) -> Bool {
  reminder.days is not none and every day: Int {
    latest = if @has(day) { @minute(day, reminder.prayer) } else { Int(@reach.last) }
    if reminder.has_day(day) and latest is some(minute) {
      @midnight(day) + 60_000_000 * minute - reminder.before.micros() < from
    }
  }
}

// Whether this is what the next alarms have to report. It's the report of the window that ends
// just after the first instant at which any reminder wakes.
spec fn Town.is_next_alarms_report(
  self,
  missing: Missing,
  reminders: [Reminder],
  now: Int,
) -> Bool {
  any soonest: Int {
    @is_first_waking(soonest, reminders, now + 1)
      and @is_window_report(missing, reminders, now + 1, soonest + 1)
  }
}

spec fn Town.is_first_waking(self, at: Int, reminders: [Reminder], from: Int) -> Bool {
  from <= at
    and (any reminder in reminders { @wakes_at(reminder, at) })
    and every reminder in reminders { @sleeps_through(reminder, from, at) }
}

spec fn Town.sleeps_through(self, reminder: Reminder, from: Int, until: Int) -> Bool {
  every instant: Int {
    if from <= instant < until { not @wakes_at(reminder, instant) }
  }
}

// A reminder *wakes* at an instant if it rings then, or could for a missing date, with no alarm
// still to come for an earlier one.
spec fn Town.wakes_at(self, reminder: Reminder, instant: Int) -> Bool {
  not @is_quiet(reminder, instant, instant + 1) or any day: Int {
    not @has(day)
      and @could_ring(day, reminder, instant, instant + 1)
      and @has_rung_before(day, reminder, instant)
  }
}

spec fn Town.has_rung_before(self, end: Int, reminder: Reminder, instant: Int) -> Bool {
  every day: Int {
    if day < end and reminder.has_day(day) and @instant(day, reminder.prayer) is some(at) {
      at - reminder.before.micros() <= instant
    }
  }
}

// The moment that an app asks again with, once it has been given these alarms.
spec fn end_of(alarms: [Alarm], after: Int) -> Int {
  if alarms.last() is some(last) { last.at.micros() } else { after }
}

// Whether these are all the alarms from just after `after` up to the moment of the last of them.
spec fn Town.is_batch(self, alarms: [Alarm], reminders: [Reminder], after: Int) -> Bool {
  @are_alarms(alarms, reminders, after + 1, end_of(alarms, after) + 1)
}

// Whether a batch is full and reports nothing, or else the next alarms need what it reports, or
// there are none, or there are too many to add to those that it has.
spec fn Town.stops_rightly(
  self,
  batch: Batch,
  reminders: [Reminder],
  after: Int,
  limit: Int,
) -> Bool {
  (end, room) = (end_of(batch.alarms, after), limit - batch.alarms.size)
  if room <= 0 { return batch.missing is none }
  if batch.missing is some(missing) { return @is_next_alarms_report(missing, reminders, end) }
  (every reminder in reminders { @is_finished(reminder, end + 1) })
    or (not batch.alarms.is_empty()
      and any next: List<Alarm> { next.size > room and @are_next_alarms(next, reminders, end) })
}

// Whether there are this many next alarms, and they're at this instant.
spec fn Town.come_next(self, count: Int, at: Int, reminders: [Reminder], now: Int) -> Bool {
  any next: List<Alarm> {
    @are_next_alarms(next, reminders, now)
      and next.size == count
      and next.first() is some(first)
      and first.at.micros() == at
  }
}

spec fn Town.are_quiet_until(self, ends: [Int?], reminders: [Reminder], from: Int) -> Bool {
  ends.size == reminders.size
    and every i in 0..ends.size { @is_quiet_until(ends[i], reminders[i], from) }
}

// Whether a reminder has no alarm from `from` up to `end`, and then has one or needs a missing
// date. It can only need one sooner by as much as two dates overlap. With no end, it's finished.
spec fn Town.is_quiet_until(self, end: Int?, reminder: Reminder, from: Int) -> Bool {
  until = end else return @is_finished(reminder, from)
  from <= until < 1 << 61
    and @is_quiet(reminder, from, until)
    and @has_dates_for(reminder, from, until - 60_000_000 * @reach.overlap())
    and not (@is_quiet(reminder, from, until + 1) and @has_dates_for(reminder, from, until + 1))
    and @sleeps_through(reminder, from, until)
    and @wakes_at(reminder, until)
}

// Whether this is the possible minute of the first day that has one. With none, no day has one,
// which is never so for a daily reminder.
spec fn Town.is_first_possible_minute(self, found: Int?, reminder: Reminder, start: Int) -> Bool {
  if found is none {
    return reminder.days is not none
      and every day: Int { @possible_minute(day, reminder, start) is none }
  }

  any day: Int {
    @possible_minute(day, reminder, start) == found and @has_nothing_before(day, reminder, start)
  }
}

spec fn Town.has_nothing_before(self, end: Int, reminder: Reminder, start: Int) -> Bool {
  every day: Int {
    if day < end { @possible_minute(day, reminder, start) is none }
  }
}

// The first local minute, from `start` on, at which one of a reminder's days has its prayer, or
// could have it if that day is missing.
spec fn Town.possible_minute(self, day: Int, reminder: Reminder, start: Int) -> Int? {
  if not reminder.has_day(day) { return none }
  if @has(day) {
    minute = 1440 * day + try @minute(day, reminder.prayer)
    if minute >= start { minute } else { none }
  } else {
    if 1440 * day + @reach.last >= start { max(start, 1440 * day + @reach.first) } else { none }
  }
}

spec fn Town.are_quiet(self, reminders: [Reminder], from: Int, until: Int) -> Bool {
  every reminder in reminders { @is_quiet(reminder, from, until) }
}

// Whether no stored time on a reminder's days has its alarm in the window.
spec fn Town.is_quiet(self, reminder: Reminder, from: Int, until: Int) -> Bool {
  every day: Int {
    if reminder.has_day(day) and @instant(day, reminder.prayer) is some(at) {
      not (from <= at - reminder.before.micros() < until)
    }
  }
}

// Whether these are just the days without an alarm, among a reminder's from `first` up to `end`.
spec fn Town.is_check(
  self,
  found: ReminderCheck,
  reminder: Reminder,
  first: Int,
  end: Int,
) -> Bool {
  are_rising(found.missing) and are_rising(found.unpublished) and every date: Date {
    day = date.day_number()
    is_skipped =
      first <= day < end and reminder.has_day(day) and @minute(day, reminder.prayer) is none
    found.missing.has(date) == (is_skipped and not @has(day))
      and found.unpublished.has(date) == (is_skipped and @has(day))
  }
}

spec fn are_rising(dates: [Date]) -> Bool {
  every i in 1..dates.size { dates[i - 1].day_number() < dates[i].day_number() }
}
