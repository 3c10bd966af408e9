// Takes a timetable and a plain model through the same imports, adjustments, removals and restarts,
// and compares all that they hold after each. The steps from CSV and through saved bytes are the
// ones that no proof covers.

import jadwal { Adjustments, ClockTime, Missing, Refused, Schedule, Timetable, Zone }
import random
import ./helpers { usual_day }
import ./plain { PlainTown }
import ./sheet_text { sheet_of }
import ./spellings { as_imported, respelled }

// Each town has two spellings, which are spaced in a new way each time that they're used.
const names: List<Text> = ["Kota Bogor", "KOTA BOGOR", "Bogor", "bogor", "Bénoa", "BÉNOA"]

data Listing { spelling: Size, name: Text, zone: Zone, days: List<Schedule> }

data ModelTown {
  name: Text,
  zone: Zone,
  days: Map<Int, Schedule> = Map(),
  adjustments: Adjustments = Adjustments {},
}

// Its keys are the towns' numbers, which are half of their spellings' positions.
type Model = Map<Int, ModelTown>

fn ModelTown.schedules(self) -> List<Schedule> { @days.values().sorted_by(day => day.date) }

fn ModelTown.is_ordered(self) -> Bool {
  [Adjustments {}, @adjustments].all(moves => PlainTown(@schedules(), 0s, moves).is_ordered())
}

// Returns none if the import should be refused.
fn imported(take model: Model, listings: [Listing]) -> Model? {
  var given = Map<(Int, Int), Schedule>()
  for Listing { spelling, name, zone, days } in listings {
    edit town = model.get_or_insert(spelling / 2, ModelTown { name, zone })
    if town.zone != zone { return none }
    for day in days {
      if given.get_or_insert((spelling / 2, day.date.day_number()), day) != day { return none }
      town.days[day.date.day_number()] = day
    }
  }

  if model.all((_, town) => town.is_ordered()) { model } else { none }
}

// Whether a refusal blames its town's adjustments exactly when that town's listings would be
// accepted without them, and then names the first time that they put out of order.
fn blames_rightly(refused: Refused, take model: Model, listings: [Listing]) -> Bool {
  named = listings.first_where(each => {
    each.name == refused.town or model.get(each.spelling / 2)?.name == refused.town
  })

  number = (named?.spelling else return false) / 2
  adjustments = model.get(number)?.adjustments else Adjustments {}
  if edit model.get(number) is some(town) { town.adjustments = Adjustments {} }
  after = imported(model, listings.filter(each => each.spelling / 2 == number))
    else return refused.reason is not :conflicting_adjustments(_, _)

  town = after.get(number) else return false
  PlainTown(town.schedules(), 0s, adjustments).first_misplaced() is some(event)
    and refused.reason == :conflicting_adjustments(event.date, event.prayer)
}

// A late isya makes a wide day, crosses midnight or comes after the next day's first time.
fn random_listing(edit rng: random.Rng) -> Listing {
  spelling = rng.below(names.size)
  (first, step, delay) = (rng.below(40), [1, 1, 1, 2, -1][rng.below(5)], rng.below(3))
  days = List.filled_by(1 + rng.below(12), i => {
    day = first + step * i
    late = if rng.below(25) == 0 { [100, 280, 540][rng.below(3)] } else { 0 }
    Schedule {
      ..usual_day(day),
      imsak: if day % 17 == 0 { none } else { usual_day(day).imsak },
      isya: ClockTime { since_midnight: 1169 + day + delay + late },
    }
  })

  zone = Zone.all[if rng.below(12) == 0 { 0 } else { spelling / 2 }]
  Listing { spelling, name: respelled(edit rng, names[spelling]), zone, days }
}

fn take_step(edit rng: random.Rng, edit timetable: Timetable, edit model: Model) {
  spelling = rng.below(names.size)
  name = respelled(edit rng, names[spelling])
  match rng.below(10) {
    0 | 1 => {
      listing = random_listing(edit rng)
      if imported(model, [listing]) is some(after) {
        timetable.add(listing.name, listing.zone, listing.days)
        model = after
      } else {
        expect timetable.add(listing.name, listing.zone, listing.days) fails refused
          and blames_rightly(refused, model, [listing])
      }
    }
    2..=5 => {
      listings = List.filled_by(1 + rng.below(3), _ => random_listing(edit rng))
      rows = listings.flat_map(each => each.days.map(day => (each.name, each.zone, day)))
      text = sheet_of(rows, is_slow: rng.below(4) == 0)
      trimmed = listings.map(each => Listing { ..each, name: as_imported(each.name) })
      if imported(model, trimmed) is some(after) {
        timetable.add_csv(text)
        model = after
      } else {
        expect timetable.add_csv(text) fails Refused(refused)
          and blames_rightly(refused, model, trimmed)
      }
    }
    6 | 7 => {
      adjustments = Adjustments {
        terbit: rng.below(5) - 2,
        maghrib: [2, 80, 95][rng.below(3)],
        isya: [0, 0, 270][rng.below(3)],
      }

      if model.get(spelling / 2) is some(town) {
        after = ModelTown { ..town, adjustments }
        if after.is_ordered() {
          timetable.adjust(name, adjustments)
          model[spelling / 2] = after
        } else {
          expect timetable.adjust(name, adjustments) fails Refused { .. }
        }
      } else {
        expect timetable.adjust(name, adjustments) fails Missing.town(_)
      }
    }
    8 => timetable = Timetable.from_bytes(timetable.to_bytes())
    else => if model.has(spelling / 2) {
      timetable.remove(name)
      model.retain((number, _) => number != spelling / 2)
    } else {
      expect timetable.remove(name) fails :town(_)
    }
  }
}

fn expect_same(timetable: Timetable, model: Model) {
  expect timetable.town_names() == model.map((_, town) => town.name)
  for spelling, name in names {
    if model.get(spelling / 2) is some(expected) {
      town = timetable.town(name)
      expect town.zone == expected.zone and town.adjustments() == expected.adjustments
      expect town.dates().map(date => town.published(date)) == expected.schedules()
    } else {
      expect timetable.town(name) fails :town(missing) and missing == name
    }
  }
}

test "any history of changes and restarts agrees with a plain model" (seed: u32) {
  var rng = random.new(seed)
  var timetable = Timetable(), model = Model()
  for _ in 0..20 {
    take_step(edit rng, edit timetable, edit model)
    expect_same(timetable, model)
  }
}
