// All the towns that one authority has supplied.

part saving

import bytes { Bytes }
import crc
import csv
import ./edition { Edition }
import ./names { NameKey }
import ./problems { Damaged, Missing, Refused }
import ./schedule { Adjustments, Schedule }
import ./sheet
import ./town { SavedTown, Town, Zone }
import ./wire

pub type Timetable { towns: Map<NameKey, Town> }
  // No town is filed under another's name.
  claim every key, town in @towns { key == NameKey(town.name) }

pub fn Timetable.new() -> Timetable {
  claim result.towns.is_empty()

  Timetable { towns: Map() }
}

// Finds a town by its name, ignoring case, spacing and invisible characters as README.md says.
pub fn Timetable.town(self, name: Str) -> read Town fails Missing {
  from self
  claim succeeds == @towns.has(NameKey(name))
  claim if succeeds {
    @towns.get(NameKey(name)) == result and NameKey(result.name) == NameKey(name)
  }

  @towns.get(NameKey(name)) else fail :town(name)
}

// Lists the towns in the order they were added.
pub fn Timetable.town_names(self) -> List<Text> { @towns.map((_, town) => town.name) }

// Stores a town's published schedules. If the town is already here, they replace its schedules for
// the same dates, and it keeps its other dates and its adjustments.
pub fn Timetable.add(edit self, name: Str, zone: Zone, schedules: [Schedule]) fails Refused {
  spec earlier = (old @towns).get(NameKey(name))
  claim if succeeds {
    @towns.get(NameKey(name)) is some(town) and is_added(town, earlier, name, zone, schedules)
  }

  claim @keeps_others(old self, NameKey(name))
  claim if fails { identical(self, old self) }

  // It's only refused if no town could be the result.
  claim if fails {
    every town: Town { not is_added(town, earlier, name, zone, schedules) }
  }

  claim if fails refused { blames_rightly(refused, earlier, zone, schedules) }

  @put(@town_with_schedules(name, zone, schedules))
}

// Adds each town in a CSV text, whose columns are in README.md. If any part of it is refused, none
// of it is added.
pub fn Timetable.add_csv(edit self, text: Str) fails csv.ParseError | csv.RecordError | Refused {
  claim if fails { identical(self, old self) }

  // Whatever the text says, no town loses a date or its adjustments.
  claim every key, earlier in old @towns { @towns.get(key) is some(town) and town.extends(earlier) }

  var towns = List<Town>()
  if take sheet.scan_listings(text) is some(listings) {
    towns.reserve_exact(listings.size)
    for each in take listings {
      towns.push(@town_with_edition(each.name, each.zone, take each.edition))
    }
  } else {
    for each in take sheet.read_listings(text) {
      invariant every town in towns { @loses_nothing_to(town) }

      towns.push(@town_with_schedules(each.name, each.zone, each.schedules))
    }
  }

  for town in take towns { @put(town) }
}

// Replaces a town's adjustments, as Town.adjust does.
pub fn Timetable.adjust(edit self, name: Str, adjustments: Adjustments) fails Missing | Refused {
  claim match (old @towns).get(NameKey(name)) {
    some(earlier) => if earlier.stays_in_order_with(adjustments) {
      succeeds
        and @towns.get(NameKey(name)) is some(town)
        and town.adjustments() == adjustments
        and town.differs_only_in_adjustments(earlier)
    } else {
      fails Refused { reason: :out_of_order(_, _), .. }
    }
    none => fails Missing
  }

  claim @keeps_others(old self, NameKey(name))
  claim if fails { identical(self, old self) }

  edit town = @towns.get(NameKey(name)) else fail Missing.town(name)
  town.adjust(adjustments)
}

pub fn Timetable.remove(edit self, name: Str) fails Missing {
  claim succeeds == (old @towns).has(NameKey(name))
  claim not @towns.has(NameKey(name)) and @keeps_others(old self, NameKey(name))

  key = NameKey(name)
  if not @towns.has(key) { fail :town(name) }
  @towns.retain((other, _) => other != key)
}

fn Timetable.town_with_schedules(self, name: Str, zone: Zone, schedules: [Schedule]) -> Town {
  spec earlier = @towns.get(NameKey(name))
  claim if succeeds {
    is_added(result, earlier, name, zone, schedules) and @loses_nothing_to(result)
  }

  claim if fails {
    every town: Town { not is_added(town, earlier, name, zone, schedules) }
  }

  claim if fails refused { blames_rightly(refused, earlier, zone, schedules) }

  town = @stored(name, zone) else return Town(name, zone, schedules)
  edition = Edition(town.name, schedules)
  proof town.is_updated_alike_by(edition, schedules)
  town.updated(edition)
}

fn Timetable.town_with_edition(self, name: Str, zone: Zone, take edition: Edition) -> Town {
  claim if succeeds { @loses_nothing_to(result) }

  town = @stored(name, zone) else return Town.publish(name, zone, edition)
  town.updated(edition)
}

// Returns the town that more days would be added to, if it's already here.
fn Timetable.stored(self, name: Str, zone: Zone) -> read Town? fails Refused {
  from self

  town = try @towns.get(NameKey(name))

  // Changing the zone would move the dates that are already stored.
  if zone != town.zone { fail Refused { town: name, reason: :conflicting_zones } }
  town
}

fn Timetable.put(edit self, take town: Town) {
  key = NameKey(town.name)
  @towns[key] = town
}

// Whether a town is what adding these schedules should make of the one that was there, if any.
spec fn is_added(town: Town, earlier: Town?, name: Str, zone: Zone, schedules: [Schedule]) -> Bool {
  match earlier {
    some(was) => was.zone == zone and town.is_update(was, schedules)
    none => town.is_new(name, zone, schedules)
  }
}

// Whether a refusal blames the town's adjustments exactly when they're all that's wrong, so that a
// town with other adjustments could be the result.
spec fn blames_rightly(
  refused: Refused,
  earlier: Town?,
  zone: Zone,
  schedules: [Schedule],
) -> Bool {
  (refused.reason is :conflicting_adjustments(_, _))
    == (earlier is some(was)
      and was.zone == zone
      and any town: Town { town.has_updated_times(was, schedules) })
}

spec fn Timetable.keeps_others(self, earlier: Timetable, key: NameKey) -> Bool {
  every other: NameKey {
    other == key or @towns.get(other) == earlier.towns.get(other)
  }
}

spec fn Timetable.loses_nothing_to(self, town: Town) -> Bool {
  if @towns.get(NameKey(town.name)) is some(earlier) { town.extends(earlier) }
}
