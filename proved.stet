// The rules as an app meets them, stated with the package's own calls. They use none of the terms
// in src/terms/, so a slip in one of those would show here. This file is only here for its
// proofs.

import time { Date }
import ./jadwal { Alarm, Event, Missing, Prayer, Reminder, Schedule, Timetable, Town, Zone }
import ./src/town as lemmas

// A day that was added reads back whole, whether its town is new or is being corrected.
pub fn added_day_reads_back(
  take timetable: Timetable,
  name: Str,
  zone: Zone,
  schedules: [Schedule],
  day: Schedule,
) -> Bool {
  require schedules.has(day)
  claim succeeds and result

  timetable.add(name, zone, schedules) catch _ { return true }
  timetable.town(name).published(day.date) == day
}

// A new town has no times for a date that it wasn't given.
pub fn no_day_is_made_up(name: Str, zone: Zone, schedules: [Schedule], date: Date) -> Bool {
  claim if succeeds { result }

  _ = Town(name, zone, schedules).published(date)
  schedules.any(day => day.date == date)
}

// An adjusted time differs from the published one by exactly that prayer's adjustment.
pub fn adjustments_are_exact(town: Town, date: Date, prayer: Prayer) -> Bool {
  claim if succeeds { result }

  match (town.published(date).get(prayer), town.schedule(date).get(prayer)) {
    (some(published), some(adjusted)) =>
      adjusted.since_midnight - published.since_midnight == town.adjustments().get(prayer)
    (none, none) => true
    else => false
  }
}

// No time comes at or after that of a later prayer, or of a later date.
pub fn times_are_in_order(
  town: Town,
  date: Date,
  prayer: Prayer,
  other_date: Date,
  other: Prayer,
) -> Bool {
  require date.is_before(other_date) or (date == other_date and Int(prayer) < Int(other))
  claim if succeeds { result }

  proof time.epoch_day_is_monotonic(date, other_date)
  earlier = instant_of(town, date, prayer) else return true
  later = instant_of(town, other_date, other) else return true
  earlier < later
}

// A countdown never runs past a time that's in a schedule.
pub fn countdown_skips_no_time(town: Town, now: Moment, date: Date, prayer: Prayer) -> Bool {
  claim if succeeds { result }

  at = instant_of(town, date, prayer) else return true
  not (now.micros() < at < (now + town.countdown(now).remaining).micros())
}

// A countdown ends at the time that its date's schedule shows.
pub fn countdown_agrees_with_schedule(town: Town, now: Moment) -> Bool {
  claim succeeds and result

  event = town.countdown(now).event catch _ { return true }
  town.schedule(event.date).get(event.prayer) == event.time
    and instant_of(town, event.date, event.prayer) == event.at.micros()
}

// An app that sleeps until its next alarm doesn't sleep through a reminder.
pub fn next_alarms_skip_no_reminder(
  town: Town,
  reminders: [Reminder],
  now: Moment,
  reminder: Reminder,
  date: Date,
) -> Bool {
  require reminders.has(reminder), is_day_of(reminder, date)
  claim if succeeds { result }

  alarms = town.next_alarms(reminders, now)
  at = instant_of(town, date, reminder.prayer) else return true
  due = at - reminder.before.micros()
  due <= now.micros() or (alarms.first() is some(first) and first.at.micros() <= due)
}

// A daily reminder is never over.
pub fn daily_reminder_never_ends(town: Town, reminders: [Reminder], now: Moment) -> Bool {
  require reminders.any(reminder => reminder.days is none)
  claim if succeeds { result }

  not town.next_alarms(reminders, now).is_empty()
}

// No alarm is for a date that isn't one of its reminder's days.
pub fn rings_on_no_other_day(
  town: Town,
  reminders: [Reminder],
  from: Moment,
  until: Moment,
  alarm: Alarm,
) -> Bool {
  require not is_day_of(alarm.reminder, alarm.event.date)
  claim if succeeds { result }

  not town.alarms(reminders, from, until).has(alarm)
    and not town.next_alarms(reminders, from).has(alarm)
}

// A date is only reported to a reminder that has it among its days.
pub fn is_told_of_no_other_day(town: Town, reminders: [Reminder], from: Moment, until: Moment) {
  claim if fails :date(date) { reminders.any(reminder => is_day_of(reminder, date)) }

  _ = town.alarms(reminders, from, until) catch :outside_calendar { return }
  _ = town.next_alarms(reminders, from)
}

// The order of the reminders never changes what a window reports.
pub fn window_reports_alike_in_any_order(
  town: Town,
  reminders: [Reminder],
  reordered: [Reminder],
  from: Moment,
  until: Moment,
) -> Bool {
  proved require have_same_items(reminders, reordered)
  claim result

  report_of(() => town.alarms(reminders, from, until))
    == report_of(() => town.alarms(reordered, from, until))
}

// Nor which date the next alarms name.
pub fn next_alarms_report_alike_in_any_order(
  town: Town,
  reminders: [Reminder],
  reordered: [Reminder],
  now: Moment,
) -> Bool {
  proved require have_same_items(reminders, reordered)
  claim result

  proof lemmas.need_one_date(town, reminders, reordered, now.micros())
  one = report_of(() => town.next_alarms(reminders, now)) else return true
  other = report_of(() => town.next_alarms(reordered, now)) else return true
  one == other
}

// If the check lists nothing, each of the reminder's days has a time, and its alarm is in the
// window that it falls in.
pub fn clean_check_means_an_alarm(
  town: Town,
  reminder: Reminder,
  first: Date,
  last: Date,
  date: Date,
  from: Moment,
  until: Moment,
) -> Bool {
  require first.day_number() <= date.day_number() <= last.day_number(), is_day_of(reminder, date)
  claim succeeds and result

  found = town.check_reminder(reminder, first, last)
  if not (found.missing.is_empty() and found.unpublished.is_empty()) { return true }

  at = instant_of(town, date, reminder.prayer) else return false
  due = at - reminder.before.micros()
  if not (from.micros() <= due < until.micros()) { return true }

  // The window may still need another of the reminder's days, outside those that were checked.
  alarms = town.alarms([reminder], from, until) catch missing {
    return not (missing is :date(other)
      and first.day_number() <= other.day_number() <= last.day_number())
  }

  clock = town.schedule(date).get(reminder.prayer) else return false
  moment = Moment.checked_from_micros(at) else return false
  event = Event { prayer: reminder.prayer, date, time: clock, at: moment }
  alarm = Alarm { at: moment - reminder.before, reminder, event }
  prove alarms.count_of(alarm) == 1
  alarms.has(alarm)
}

// An alarm isn't lost or repeated where one window ends and the next starts.
pub fn windows_add_up(
  town: Town,
  reminders: [Reminder],
  from: Moment,
  edge: Moment,
  until: Moment,
  alarm: Alarm,
) -> ProofOnly<Bool> {
  require from <= edge <= until
  claim if succeeds { result }

  whole = town.alarms(reminders, from, until)
  (first, second) = (town.alarms(reminders, from, edge), town.alarms(reminders, edge, until))
  proof_only(first.count_of(alarm) + second.count_of(alarm) == whole.count_of(alarm))
}

// A batch never has more alarms than the phone can hold.
pub fn batch_fits(town: Town, reminders: [Reminder], after: Moment, limit: Size) -> Bool {
  claim if succeeds { result }

  town.batch(reminders, after, limit).alarms.size <= limit
}

// An app that asks again from its last alarm doesn't lose one, even at that same moment. Whatever
// is due by then, and only that, was in the batch.
pub fn asking_again_loses_no_alarm(
  town: Town,
  reminders: [Reminder],
  after: Moment,
  limit: Int,
  from: Moment,
  until: Moment,
  alarm: Alarm,
) -> ProofOnly<Bool> {
  require from <= after < alarm.at < until
  claim if succeeds { result }

  given = town.batch(reminders, after, limit).alarms
  last = given.last()?.at else after
  all = town.alarms(reminders, from, until)
  proof_only(given.count_of(alarm) == if alarm.at <= last { all.count_of(alarm) } else { 0 })
}

// A batch with room left reports just what the alarms after it would, if anything.
pub fn batch_stops_where_next_alarms_do(
  town: Town,
  reminders: [Reminder],
  after: Moment,
  limit: Int,
) -> Bool {
  claim if succeeds { result }

  batch = town.batch(reminders, after, limit)
  if batch.alarms.size >= limit { return batch.missing is none }
  batch.missing == report_of(() => town.next_alarms(reminders, batch.alarms.last()?.at else after))
}

// An app that's given an empty batch, and told nothing, can stop asking.
pub fn empty_batch_means_the_end(
  town: Town,
  reminders: [Reminder],
  after: Moment,
  limit: Int,
) -> Bool {
  require limit > 0
  claim if succeeds { result }

  batch = town.batch(reminders, after, limit)
  if not batch.alarms.is_empty() or batch.missing is not none { return true }
  next = town.next_alarms(reminders, after) catch _ { return false }
  next.is_empty()
}

fn report_of(ask: fn() -> List<Alarm> fails Missing) -> Missing? {
  _ = ask() catch missing { return missing }
  none
}

spec fn have_same_items(a: [Reminder], b: [Reminder]) -> Bool {
  (every reminder in a { b.has(reminder) }) and every reminder in b { a.has(reminder) }
}

fn is_day_of(reminder: Reminder, date: Date) -> Bool {
  if reminder.days is some(days) { days.has(date) } else { true }
}

// When a time in a schedule comes, in microseconds since 1970.
fn instant_of(town: Town, date: Date, prayer: Prayer) -> Int? {
  offset = match town.zone {
    :wib => 7h
    :wita => 8h
    :wit => 9h
  }

  clock = try town.schedule(date).get(prayer)
  date.start_of_day().micros() + 60_000_000 * clock.since_midnight - offset.micros()
}
