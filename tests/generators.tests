// Makes up towns, moments and reminders, each with its plain version. The timetables have gaps,
// unpublished times, wide days and times that cross midnight.

import jadwal {
  Adjustments, ChosenDays, ClockTime, Prayer, Refused, Reminder, Schedule, Town, Weekday, Zone,
}
import random
import time { Date }
import ./plain { PlainDays, PlainReminder, PlainTown }

// A town has up to four dates before `middle`, and four from there on.
pub data Era { middle: Date, has_gaps: Bool }

// At the start of 1970, a division that rounded toward 0 would show. The others take the quick path
// for towns with no gaps, up to each end of the years that it covers, and just past them.
pub const eras = [
  Era { middle: Date { year: 1970, month: 1, day: 1 }, has_gaps: true },
  Era { middle: Date { year: 2027, month: 1, day: 1 }, has_gaps: true },
  Era { middle: Date { year: 2028, month: 3, day: 1 }, has_gaps: false },
  Era { middle: Date { year: 2020, month: 1, day: 4 }, has_gaps: false },
  Era { middle: Date { year: 2020, month: 1, day: 5 }, has_gaps: false },
  Era { middle: Date { year: 2064, month: 11, day: 5 }, has_gaps: false },
  Era { middle: Date { year: 2064, month: 11, day: 6 }, has_gaps: false },
]

pub fn Era.date(self, day: Int) -> Date { Date.from_day_number(@middle.day_number() + day) }

fn random_schedules(edit rng: random.Rng, era: Era) -> List<Schedule> {
  spread = [20, 97, 110, 170][rng.below(4)]
  first = [0, 100, 300][rng.below(3)]
  var schedules = List<Schedule>()
  for day in -4..4 {
    if era.has_gaps and rng.below(6) == 0 { continue }
    times = List.filled_by(8, lane => ClockTime {
      since_midnight: first + 170 * lane + rng.below(spread),
    })

    schedules.push(Schedule {
      date: era.date(day),
      imsak: if rng.below(4) > 0 { times[0] } else { none },
      subuh: times[1],
      terbit: if rng.below(4) > 0 { times[2] } else { none },
      dhuha: if rng.below(4) > 0 { times[3] } else { none },
      dzuhur: times[4],
      ashar: times[5],
      maghrib: times[6],
      isya: times[7],
    })
  }

  schedules
}

fn random_adjustments(edit rng: random.Rng) -> Adjustments {
  shared = [0, rng.below(2601) - 1300][rng.below(2)]
  spread = [3, 40, 130][rng.below(3)]
  [imsak, subuh, terbit, dhuha, dzuhur, ashar, maghrib, isya] =
    List.filled_by(8, _ => shared + rng.below(2 * spread) - spread) else panic("there are eight")
  Adjustments { imsak, subuh, terbit, dhuha, dzuhur, ashar, maghrib, isya }
}

pub fn random_towns(edit rng: random.Rng, era: Era) -> (Town, PlainTown) {
  (zone, offset) = [(Zone.wib, 7h), (Zone.wita, 8h), (Zone.wit, 9h)][rng.below(3)]
  schedules = random_schedules(edit rng, era)
  var town = Town("Anywhere", zone, schedules.reversed())
  var plain = PlainTown(schedules, offset, Adjustments {})
  for _ in 0..2 {
    adjustments = random_adjustments(edit rng)
    adjusted = PlainTown(schedules, offset, adjustments)
    if adjusted.is_ordered() {
      town.adjust(adjustments)
      plain = adjusted
    } else {
      expect town.adjust(adjustments) fails Refused { reason: :out_of_order(_, _), .. }
    }
  }

  for schedule in schedules { expect town.published(schedule.date) == schedule }
  (town, plain)
}

// Half of these are on one of the edges, or a microsecond to either side.
pub fn random_moment(edit rng: random.Rng, era: Era, edges: [Moment]) -> Moment {
  if rng.below(2) == 0 and rng.choice(edges) is some(edge) {
    return edge + 1us * (rng.below(3) - 1)
  }

  era.date(-6).start_of_day() + 1s * rng.below(12 * 86_400)
}

pub fn midnights(plain: PlainTown, era: Era) -> List<Moment> {
  List.filled_by(11, day => era.date(day - 5).start_of_day() - plain.offset)
}

pub fn random_daily(edit rng: random.Rng) -> PlainReminder {
  prayer = Prayer.all[rng.below(8)]
  before = [0s, 10m, 90s, -15m, 6h, -6h, 30h][rng.below(7)]
  days = PlainDays { weekdays: Weekday.all, first: none, last: none, except: [] }
  PlainReminder { reminder: Reminder { prayer, before }, days }
}

// One in five of these is still daily.
pub fn random_chosen(edit rng: random.Rng, era: Era) -> PlainReminder {
  daily = random_daily(edit rng)
  if rng.below(5) == 0 { return daily }

  var days = daily.days
  if rng.below(2) == 0 {
    days.weekdays = List.filled_by(rng.below(8), _ => Weekday.all[rng.below(7)])
  }

  if rng.below(2) == 0 { days.first = era.date(rng.below(12) - 7) }
  if rng.below(2) == 0 { days.last = era.date(rng.below(12) - 5) }
  if rng.below(2) == 0 {
    days.except = List.filled_by(rng.below(9), _ => era.date(rng.below(14) - 7))
  }

  chosen = ChosenDays(days.weekdays, days.first, days.last, days.except)
  PlainReminder { reminder: Reminder { ..daily.reminder, days: chosen }, days }
}

// Some of these are listed twice, so that their alarms share a moment.
pub fn random_chosen_with_ties(edit rng: random.Rng, era: Era) -> List<PlainReminder> {
  var chosen = List.filled_by(rng.below(5), _ => random_chosen(edit rng, era))
  for _ in 0..rng.below(3) {
    if rng.choice(chosen) is some(repeated) { chosen.push(copy repeated) }
  }

  chosen
}
