// Compares Town with the plain version, on made-up timetables.

import jadwal { Alarm, ChosenDays, LimitTooSmall, Missing, Prayer, Reminder }
import random
import time
import ./generators {
  Era, eras, midnights, random_chosen, random_chosen_with_ties, random_daily, random_moment,
  random_towns,
}
import ./plain { PlainReminder, needed_soonest }

test "schedules agree with the plain version" (seed: u32) {
  var rng = random.new(seed)
  era = each(eras)
  (town, plain) = random_towns(edit rng, era)
  for day in -5..5 {
    date = era.date(day)
    if not plain.dates.has(date) {
      expect town.schedule(date) fails :date(missing) and missing == date
      continue
    }

    for prayer in Prayer.all {
      event = plain.events.first_where(each => each.date == date and each.prayer == prayer)
      expect town.schedule(date).get(prayer) == event?.time
    }
  }
}

test "the next time agrees with the plain version" (seed: u32) {
  var rng = random.new(seed)
  era = each(eras)
  (town, plain) = random_towns(edit rng, era)
  edges = plain.events.map(event => event.at) + midnights(plain, era)
  for _ in 0..40 {
    now = random_moment(edit rng, era, edges)

    // The answer needs each date from the first that's still open to that of the next time.
    today = time.date(now + plain.offset)
    first = (plain.missing_between(now + 1us, now + 1m) + [today]).min() else today
    last = plain.next(now)?.date else era.date(10)
    if first.through(last).first_where(date => not plain.dates.has(date)) is some(missing) {
      expect town.next(now) fails :date(date) and date == missing
    } else {
      expect town.next(now) == plain.next(now)
    }
  }
}

// Asks about lists of reminders from `draw`, in windows that are short, long or of any length.
fn expect_alarms_agree(
  seed: u32,
  short: Duration,
  long: Duration,
  draw: fn(edit random.Rng, Era) -> PlainReminder,
) {
  var rng = random.new(seed)
  era = each(eras)
  (town, plain) = random_towns(edit rng, era)
  for _ in 0..10 {
    chosen = List.filled_by(1 + rng.below(3), _ => draw(edit rng, era))
    reminders = chosen.map(each => each.reminder)
    all = chosen.flat_map(each => each.alarms(plain)).sorted_by(alarm => alarm.at)
    edges = plain.alarms(reminders).map(alarm => alarm.at) + midnights(plain, era)
    from = random_moment(edit rng, era, edges)
    until = [from + short, from + long, random_moment(edit rng, era, edges)][rng.below(3)]
    missing = chosen.filter_map(each => each.first_missing(plain, from, until - 1us))
    if missing.is_empty() {
      expect town.alarms(reminders, from, until) == all.filter(alarm => from <= alarm.at < until)
    } else {
      expect town.alarms(reminders, from, until) fails :date(date) and date == missing.min()
    }

    // A reminder that isn't over has a missing day long before the twentieth.
    soonest = all.first_where(alarm => alarm.at > from)?.at else era.date(20).start_of_day()
    needed = chosen.filter_map(each => each.first_missing(plain, from + 1us, soonest))
    if needed.is_empty() {
      expect town.next_alarms(reminders, from) == all.filter(alarm => alarm.at == soonest)
    } else {
      expect town.next_alarms(reminders, from) fails :date(date)
        and needed.has(date)
        and date == needed_soonest(plain, chosen, from)
    }
  }
}

// Only a list with no chosen days reaches the quick path, so those have a test of their own.
test "alarms agree with the plain version" (seed: u32) {
  expect_alarms_agree(seed, 1h, 24h, (edit rng, _) => random_daily(edit rng))
}

test "alarms on chosen days agree with the plain version" (seed: u32) {
  expect_alarms_agree(seed, 24h, 240h, random_chosen)
}

test "batches agree with the plain version" (seed: u32) {
  var rng = random.new(seed)
  era = each(eras)
  (town, plain) = random_towns(edit rng, era)
  for _ in 0..5 {
    chosen = random_chosen_with_ties(edit rng, era)
    reminders = chosen.map(each => each.reminder)
    all = chosen.flat_map(each => each.alarms(plain)).sorted_by(alarm => alarm.at)
    after = random_moment(edit rng, era, all.map(alarm => alarm.at) + midnights(plain, era))
    limit = [1, 2, 3, 1 + rng.below(20), 1_000_000_000][rng.below(5)]

    // The alarms up to the first that needs a missing date, and those whose whole moment fits.
    later = all.filter(alarm => alarm.at > after)
    known = later.filter(alarm => {
      chosen.all(each => each.first_missing(plain, after + 1us, alarm.at) is none)
    })

    fitting = known.filter(alarm => known.count(other => other.at <= alarm.at) <= limit)
    if fitting.is_empty() and known.first() is some(first) {
      expect town.batch(reminders, after, limit) fails LimitTooSmall { at, count }
        and at == first.at
        and count == known.count(alarm => alarm.at == first.at)
      continue
    }

    batch = town.batch(reminders, after, limit)
    expect batch.alarms == fitting

    soonest = later.get(fitting.size)?.at else era.date(20).start_of_day()
    needed = chosen.filter_map(each => each.first_missing(plain, after + 1us, soonest))
    if fitting.size == limit or needed.is_empty() {
      expect batch.missing is none
    } else {
      expect batch.missing is some(:date(date))
        and needed.has(date)
        and date == needed_soonest(plain, chosen, fitting.last()?.at else after)
    }
  }
}

test "an app that goes from batch to batch hears just what the next alarms give" (seed: u32) {
  var rng = random.new(seed)
  era = each(eras)
  (town, plain) = random_towns(edit rng, era)
  reminders = random_chosen_with_ties(edit rng, era).map(each => each.reminder)
  start = random_moment(edit rng, era, midnights(plain, era))

  var heard = List<Alarm>(), reported: Missing? = none
  loop {
    after = heard.last()?.at else start
    batch = town.batch(reminders, after, 1 + rng.below(6)) catch crowd {
      town.batch(reminders, after, crowd.count)
    }

    heard.extend(batch.alarms)
    reported = batch.missing
    if batch.alarms.is_empty() or reported is not none { break }
  }

  var now = start, done = 0
  while done < heard.size {
    next = town.next_alarms(reminders, now)
    expect heard[done..].first_items(next.size) == next
    now = next[0].at
    done += next.size
  }

  if reported is some(missing) {
    expect town.next_alarms(reminders, now) fails same and same == missing
  } else {
    expect town.next_alarms(reminders, now).is_empty()
  }
}

test "the check agrees with the plain version, and every other day has its alarm" (seed: u32) {
  var rng = random.new(seed)
  era = each(eras)
  (town, plain) = random_towns(edit rng, era)
  for _ in 0..10 {
    chosen = random_chosen(edit rng, era)
    (first, last) = (era.date(rng.below(12) - 7), era.date(rng.below(12) - 5))
    days = first.through(last).filter(date => chosen.days.has(date))
    rung = chosen.alarms(plain).map(alarm => alarm.event.date)
    found = town.check_reminder(chosen.reminder, first, last)
    expect found.missing == days.filter(date => not plain.dates.has(date))
    expect found.unpublished == days.filter(date => plain.dates.has(date) and not rung.has(date))

    // An app that leaves out the missing days, and sleeps from one alarm to the next, hears the
    // rest.
    except = chosen.days.except + found.missing
    stored = ChosenDays(chosen.days.weekdays, days.first() else continue, days.last(), except)
    reminders = [Reminder { ..chosen.reminder, days: stored }]
    var now = era.date(-20).start_of_day()
    for date in days.filter(each => not (found.missing.has(each) or found.unpublished.has(each))) {
      [alarm] = town.next_alarms(reminders, now) else panic("there's one alarm")
      expect alarm.event.date == date
      now = alarm.at
    }

    expect town.next_alarms(reminders, now).is_empty()
  }
}
