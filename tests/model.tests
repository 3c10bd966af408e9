// Compares Town with the plain version, on made-up timetables that have gaps, unpublished times,
// wide days and times that cross midnight.

import jadwal {
  Adjustment, Adjustments, Alarm, ChosenDays, ClockTime, LimitTooSmall, Missing, Prayer, Refused,
  Reminder, Schedule, Town, Weekday, Zone,
}
import random
import time { Date }
import ./plain { PlainDays, PlainTown }

// A town has up to four dates before `middle`, and four from there on.
data Era { middle: Date, has_gaps: Bool }

// At the start of 1970, a division that rounded toward 0 would show. The others take the quick path
// for towns with no gaps, up to each end of the years that it covers, and just past them.
const eras = [
  Era { middle: Date { year: 1970, month: 1, day: 1 }, has_gaps: true },
  Era { middle: Date { year: 2027, month: 1, day: 1 }, has_gaps: true },
  Era { middle: Date { year: 2028, month: 3, day: 1 }, has_gaps: false },
  Era { middle: Date { year: 2020, month: 1, day: 4 }, has_gaps: false },
  Era { middle: Date { year: 2020, month: 1, day: 5 }, has_gaps: false },
  Era { middle: Date { year: 2064, month: 11, day: 5 }, has_gaps: false },
  Era { middle: Date { year: 2064, month: 11, day: 6 }, has_gaps: false },
]

fn Era.date(self, day: Int) -> Date { Date.from_day_number(@middle.day_number() + day) }

fn random_schedules(edit rng: random.Rng, era: Era) -> List<Schedule> {
  spread = [20, 97, 110, 170][rng.below(4)]
  first = [0, 100, 300][rng.below(3)]
  var schedules = List<Schedule>()
  for day in -4..4 {
    if era.has_gaps and rng.below(6) == 0 { continue }
    times = List.filled_by(8, lane => ClockTime {
      since_midnight: first + 170 * lane + rng.below(spread),
    })

    schedules.push(Schedule {
      date: era.date(day),
      imsak: if rng.below(4) > 0 { times[0] } else { none },
      subuh: times[1],
      terbit: if rng.below(4) > 0 { times[2] } else { none },
      dhuha: if rng.below(4) > 0 { times[3] } else { none },
      dzuhur: times[4],
      ashar: times[5],
      maghrib: times[6],
      isya: times[7],
    })
  }

  schedules
}

fn random_adjustments(edit rng: random.Rng) -> Adjustments {
  shared = [0, rng.below(2601) - 1300][rng.below(2)]
  spread = [3, 40, 130][rng.below(3)]
  [imsak, subuh, terbit, dhuha, dzuhur, ashar, maghrib, isya] =
    List.filled_by(8, _ => shared + rng.below(2 * spread) - spread) else panic("there are eight")
  Adjustments { imsak, subuh, terbit, dhuha, dzuhur, ashar, maghrib, isya }
}

fn random_towns(edit rng: random.Rng, era: Era) -> (Town, PlainTown) {
  (zone, offset) = [(Zone.wib, 7h), (Zone.wita, 8h), (Zone.wit, 9h)][rng.below(3)]
  schedules = random_schedules(edit rng, era)
  var town = Town("Anywhere", zone, schedules.reversed())
  var plain = PlainTown(schedules, offset, Adjustments {})
  for _ in 0..2 {
    adjustments = random_adjustments(edit rng)
    adjusted = PlainTown(schedules, offset, adjustments)
    if adjusted.is_ordered() {
      town.adjust(adjustments)
      plain = adjusted
    } else {
      expect town.adjust(adjustments) fails Refused { reason: :out_of_order(_, _), .. }
    }
  }

  for schedule in schedules { expect town.published(schedule.date) == schedule }
  (town, plain)
}

// Half of these are on one of the edges, or a microsecond to either side.
fn random_moment(edit rng: random.Rng, era: Era, edges: [Moment]) -> Moment {
  if rng.below(2) == 0 and rng.choice(edges) is some(edge) {
    return edge + 1us * (rng.below(3) - 1)
  }

  era.date(-6).start_of_day() + 1s * rng.below(12 * 86_400)
}

fn midnights(plain: PlainTown, era: Era) -> List<Moment> {
  List.filled_by(11, day => era.date(day - 5).start_of_day() - plain.offset)
}

test "schedules agree with the plain version" (seed: u32) {
  var rng = random.new(seed)
  era = each(eras)
  (town, plain) = random_towns(edit rng, era)
  for day in -5..5 {
    date = era.date(day)
    if not plain.dates.has(date) {
      expect town.schedule(date) fails :date(missing) and missing == date
      continue
    }

    for prayer in Prayer.all {
      event = plain.events.first_where(each => each.date == date and each.prayer == prayer)
      expect town.schedule(date).get(prayer) == event?.time
    }
  }
}

test "the next time agrees with the plain version" (seed: u32) {
  var rng = random.new(seed)
  era = each(eras)
  (town, plain) = random_towns(edit rng, era)
  edges = plain.events.map(event => event.at) + midnights(plain, era)
  for _ in 0..40 {
    now = random_moment(edit rng, era, edges)

    // The answer needs each date from the first that's still open to that of the next time.
    today = time.date(now + plain.offset)
    first = (plain.missing_between(now + 1us, now + 1m) + [today]).min() else today
    last = plain.next(now)?.date else era.date(10)
    if first.through(last).first_where(date => not plain.dates.has(date)) is some(missing) {
      expect town.next(now) fails :date(date) and date == missing
    } else {
      expect town.next(now) == plain.next(now)
    }
  }
}

test "alarms agree with the plain version" (seed: u32) {
  var rng = random.new(seed)
  era = each(eras)
  (town, plain) = random_towns(edit rng, era)
  for _ in 0..10 {
    reminders = List.filled_by(1 + rng.below(3), _ => Reminder {
      prayer: Prayer.all[rng.below(8)],
      before: [0s, 10m, 90s, -15m, 6h, -6h, 30h][rng.below(7)],
    })

    all = plain.alarms(reminders)
    edges = all.map(alarm => alarm.at) + midnights(plain, era)
    from = random_moment(edit rng, era, edges)
    until = [from + 1h, from + 24h, random_moment(edit rng, era, edges)][rng.below(3)]
    missing = missing_for(plain, reminders, from, until - 1us)
    if missing.is_empty() {
      expect town.alarms(reminders, from, until) == all.filter(alarm => from <= alarm.at < until)
    } else {
      expect town.alarms(reminders, from, until) fails :date(date) and date == missing.min()
    }

    soonest = all.first_where(alarm => alarm.at > from)?.at else (from + 360h)
    needed = missing_for(plain, reminders, from + 1us, soonest)
    if needed.is_empty() {
      expect town.next_alarms(reminders, from) == all.filter(alarm => alarm.at == soonest)
    } else {
      expect town.next_alarms(reminders, from) fails :date(date)
        and needed.has(date)
        and date == needed_soonest(plain, reminders.map(daily), from)
    }
  }
}

fn missing_for(plain: PlainTown, reminders: [Reminder], first: Moment, last: Moment) -> List<Date> {
  reminders.flat_map(each => plain.missing_between(first + each.before, last + each.before))
}

// A reminder, and its days as the plain version has them.
data Chosen { reminder: Reminder, days: PlainDays }

fn every_day() -> PlainDays {
  PlainDays { weekdays: Weekday.all, first: none, last: none, except: [] }
}

fn daily(reminder: Reminder) -> Chosen { Chosen { reminder, days: every_day() } }

fn random_chosen(edit rng: random.Rng, era: Era) -> Chosen {
  prayer = Prayer.all[rng.below(8)]
  before = [0s, 10m, 90s, -15m, 6h, -6h, 30h][rng.below(7)]
  var days = every_day()
  if rng.below(5) == 0 {
    return Chosen { reminder: Reminder { prayer, before }, days }
  }

  if rng.below(2) == 0 {
    days.weekdays = List.filled_by(rng.below(8), _ => Weekday.all[rng.below(7)])
  }

  if rng.below(2) == 0 { days.first = era.date(rng.below(12) - 7) }
  if rng.below(2) == 0 { days.last = era.date(rng.below(12) - 5) }
  if rng.below(2) == 0 {
    days.except = List.filled_by(rng.below(9), _ => era.date(rng.below(14) - 7))
  }

  chosen = ChosenDays(days.weekdays, days.first, days.last, days.except)
  Chosen { reminder: Reminder { prayer, before, days: chosen }, days }
}

fn Chosen.alarms(self, plain: PlainTown) -> List<Alarm> {
  plain.alarms([@reminder]).filter(alarm => @days.has(alarm.event.date))
}

// The first of its days that's missing, and could have an alarm from `first` to `last`.
fn Chosen.first_missing(self, plain: PlainTown, first: Moment, last: Moment) -> Date? {
  missing_for(plain, [@reminder], first, last).filter(date => @days.has(date)).min()
}

// When it next rings, or could for a missing date that comes before that alarm's.
fn Chosen.next_stop(self, plain: PlainTown, now: Moment) -> Moment? {
  next = @alarms(plain).first_where(alarm => alarm.at > now)
  missing = @first_missing(plain, now + 1us, now + 24h * 30) else return next?.at
  if next is some(alarm) and alarm.event.date < missing { return alarm.at }

  lead = @reminder.before
  max((now + 1us + lead).round_up(1m), plain.start_of(missing)) - lead
}

// The earliest of the dates that the reminders need, by the time that one of them stops.
fn needed_soonest(plain: PlainTown, chosen: [Chosen], now: Moment) -> Date? {
  soonest = try chosen.filter_map(each => each.next_stop(plain, now)).min()
  chosen.filter_map(each => each.first_missing(plain, now + 1us, soonest)).min()
}

test "alarms on chosen days agree with the plain version" (seed: u32) {
  var rng = random.new(seed)
  era = each(eras)
  (town, plain) = random_towns(edit rng, era)
  for _ in 0..10 {
    chosen = List.filled_by(1 + rng.below(3), _ => random_chosen(edit rng, era))
    reminders = chosen.map(each => each.reminder)
    all = chosen.flat_map(each => each.alarms(plain)).sorted_by(alarm => alarm.at)
    edges = plain.alarms(reminders).map(alarm => alarm.at) + midnights(plain, era)
    from = random_moment(edit rng, era, edges)
    until = [from + 24h, from + 240h, random_moment(edit rng, era, edges)][rng.below(3)]
    missing = chosen.filter_map(each => each.first_missing(plain, from, until - 1us))
    if missing.is_empty() {
      expect town.alarms(reminders, from, until) == all.filter(alarm => from <= alarm.at < until)
    } else {
      expect town.alarms(reminders, from, until) fails :date(date) and date == missing.min()
    }

    // A reminder that isn't over has a missing day long before the twentieth.
    soonest = all.first_where(alarm => alarm.at > from)?.at else era.date(20).start_of_day()
    needed = chosen.filter_map(each => each.first_missing(plain, from + 1us, soonest))
    if needed.is_empty() {
      expect town.next_alarms(reminders, from) == all.filter(alarm => alarm.at == soonest)
    } else {
      expect town.next_alarms(reminders, from) fails :date(date)
        and needed.has(date)
        and date == needed_soonest(plain, chosen, from)
    }
  }
}

// Some of these are listed twice, so that their alarms share a moment.
fn random_chosen_with_ties(edit rng: random.Rng, era: Era) -> List<Chosen> {
  var chosen = List.filled_by(rng.below(5), _ => random_chosen(edit rng, era))
  for _ in 0..rng.below(3) {
    if rng.choice(chosen) is some(repeated) { chosen.push(copy repeated) }
  }

  chosen
}

test "batches agree with the plain version" (seed: u32) {
  var rng = random.new(seed)
  era = each(eras)
  (town, plain) = random_towns(edit rng, era)
  for _ in 0..5 {
    chosen = random_chosen_with_ties(edit rng, era)
    reminders = chosen.map(each => each.reminder)
    all = chosen.flat_map(each => each.alarms(plain)).sorted_by(alarm => alarm.at)
    after = random_moment(edit rng, era, all.map(alarm => alarm.at) + midnights(plain, era))
    limit = [1, 2, 3, 1 + rng.below(20), 1_000_000_000][rng.below(5)]

    // The alarms up to the first that needs a missing date, and those whose whole moment fits.
    later = all.filter(alarm => alarm.at > after)
    known = later.filter(alarm => {
      chosen.all(each => each.first_missing(plain, after + 1us, alarm.at) is none)
    })

    fitting = known.filter(alarm => known.count(other => other.at <= alarm.at) <= limit)
    if fitting.is_empty() and known.first() is some(first) {
      expect town.batch(reminders, after, limit) fails LimitTooSmall { at, count }
        and at == first.at
        and count == known.count(alarm => alarm.at == first.at)
      continue
    }

    batch = town.batch(reminders, after, limit)
    expect batch.alarms == fitting

    soonest = later.get(fitting.size)?.at else era.date(20).start_of_day()
    needed = chosen.filter_map(each => each.first_missing(plain, after + 1us, soonest))
    if fitting.size == limit or needed.is_empty() {
      expect batch.missing is none
    } else {
      expect batch.missing is some(:date(date))
        and needed.has(date)
        and date == needed_soonest(plain, chosen, fitting.last()?.at else after)
    }
  }
}

test "an app that goes from batch to batch hears just what the next alarms give" (seed: u32) {
  var rng = random.new(seed)
  era = each(eras)
  (town, plain) = random_towns(edit rng, era)
  reminders = random_chosen_with_ties(edit rng, era).map(each => each.reminder)
  start = random_moment(edit rng, era, midnights(plain, era))

  var heard = List<Alarm>(), reported: Missing? = none
  loop {
    after = heard.last()?.at else start
    batch = town.batch(reminders, after, 1 + rng.below(6)) catch crowd {
      town.batch(reminders, after, crowd.count)
    }

    heard.extend(batch.alarms)
    reported = batch.missing
    if batch.alarms.is_empty() or reported is not none { break }
  }

  var now = start, done = 0
  while done < heard.size {
    next = town.next_alarms(reminders, now)
    expect heard[done..].first_items(next.size) == next
    now = next[0].at
    done += next.size
  }

  if reported is some(missing) {
    expect town.next_alarms(reminders, now) fails same and same == missing
  } else {
    expect town.next_alarms(reminders, now).is_empty()
  }
}

test "the check agrees with the plain version, and every other day has its alarm" (seed: u32) {
  var rng = random.new(seed)
  era = each(eras)
  (town, plain) = random_towns(edit rng, era)
  for _ in 0..10 {
    chosen = random_chosen(edit rng, era)
    (first, last) = (era.date(rng.below(12) - 7), era.date(rng.below(12) - 5))
    days = first.through(last).filter(date => chosen.days.has(date))
    rung = chosen.alarms(plain).map(alarm => alarm.event.date)
    found = town.check_reminder(chosen.reminder, first, last)
    expect found.missing == days.filter(date => not plain.dates.has(date))
    expect found.unpublished == days.filter(date => plain.dates.has(date) and not rung.has(date))

    // An app that leaves out the missing days, and sleeps from one alarm to the next, hears the
    // rest.
    except = chosen.days.except + found.missing
    stored = ChosenDays(chosen.days.weekdays, days.first() else continue, days.last(), except)
    reminders = [Reminder { ..chosen.reminder, days: stored }]
    var now = era.date(-20).start_of_day()
    for date in days.filter(each => not (found.missing.has(each) or found.unpublished.has(each))) {
      [alarm] = town.next_alarms(reminders, now) else panic("there's one alarm")
      expect alarm.event.date == date
      now = alarm.at
    }

    expect town.next_alarms(reminders, now).is_empty()
  }
}
