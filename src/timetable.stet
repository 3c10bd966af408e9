// All the towns that one authority has supplied.

part saving

import bytes { Bytes }
import crc
import csv
import ./edition { Edition }
import ./names { NameKey }
import ./problems { Damaged, Missing, Refused }
import ./schedule { Adjustments, Schedule }
import ./sheet
import ./town { SavedTown, Town, Zone }
import ./wire

pub type Timetable { towns: Map<NameKey, Town> }

pub fn Timetable.new() -> Timetable { Timetable { towns: Map() } }

// Finds a town by its name, ignoring only case and spaces at either end.
pub fn Timetable.town(self, name: Str) -> read Town fails Missing {
  from self

  @towns.get(NameKey(name)) else fail :town(name)
}

// Lists the towns in the order they were added.
pub fn Timetable.town_names(self) -> List<Text> { @towns.map((_, town) => town.name) }

// Stores a town's published schedules. If the town is already here, they replace its schedules for
// the same dates, and it keeps its other dates and its adjustments.
pub fn Timetable.add(edit self, name: Str, zone: Zone, schedules: [Schedule]) fails Refused {
  claim if fails { identical(self, old self) }

  @put(@town_with_schedules(name, zone, schedules))
}

// Adds each town in a CSV text, whose columns are in README.md. If any part of it is refused, none
// of it is added.
pub fn Timetable.add_csv(edit self, text: Str) fails csv.ParseError | csv.RecordError | Refused {
  claim if fails { identical(self, old self) }

  var towns = List<Town>()
  if take sheet.scan_listings(text) is some(listings) {
    towns.reserve_exact(listings.size)
    for each in take listings {
      towns.push(@town_with_edition(each.name, each.zone, take each.edition))
    }
  } else {
    for each in take sheet.read_listings(text) {
      towns.push(@town_with_schedules(each.name, each.zone, each.schedules))
    }
  }

  for town in take towns { @put(town) }
}

// Replaces a town's adjustments, as Town.adjust does.
pub fn Timetable.adjust(edit self, name: Str, adjustments: Adjustments) fails Missing | Refused {
  claim if fails { identical(self, old self) }

  edit town = @towns.get(NameKey(name)) else fail Missing.town(name)
  town.adjust(adjustments)
}

pub fn Timetable.remove(edit self, name: Str) fails Missing {
  key = NameKey(name)
  if not @towns.has(key) { fail :town(name) }
  @towns.retain((other, _) => other != key)
}

fn Timetable.town_with_schedules(self, name: Str, zone: Zone, schedules: [Schedule]) -> Town {
  town = @stored(name, zone) else return Town(name, zone, schedules)
  town.updated(Edition(town.name, schedules))
}

fn Timetable.town_with_edition(self, name: Str, zone: Zone, take edition: Edition) -> Town {
  town = @stored(name, zone) else return Town.publish(name, zone, edition)
  town.updated(edition)
}

// Returns the town that more days would be added to, if it's already here.
fn Timetable.stored(self, name: Str, zone: Zone) -> read Town? fails Refused {
  from self

  town = try @towns.get(NameKey(name))

  // Changing the zone would move the dates that are already stored.
  if zone != town.zone { fail Refused { town: name, reason: :conflicting_zones } }
  town
}

fn Timetable.put(edit self, take town: Town) {
  key = NameKey(town.name)
  @towns[key] = town
}
