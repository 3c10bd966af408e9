// Reads an authority's timetable from CSV, with a row for each town and date.

part heading, joined_rows, scan, pattern

import csv
import masks
import time { Date, DayNumber }
import ./edition { Edition, Rows }
import ./lanes
import ./names { NameKey }
import ./packed
import ./problems { Refused }
import ./schedule { ClockTime, Prayer, Schedule, minutes_per_day }
import ./town { Zone }

pub data Listing { name: Text, zone: Zone, schedules: List<Schedule> = [] }

type TownName = Text where not names.is_blank(it), "can't be blank"

data Row {
  town: TownName,
  zone: Zone,
  date: Date,
  imsak: ClockTime?,
  subuh: ClockTime,
  terbit: ClockTime?,
  dhuha: ClockTime?,
  dzuhur: ClockTime,
  ashar: ClockTime,
  maghrib: ClockTime,
  isya: ClockTime,
}

Row is csv.Csv

fn Row.schedule(self) -> Schedule {
  Row { date, imsak, subuh, terbit, dhuha, dzuhur, ashar, maghrib, isya, .. } = self
  Schedule { date, imsak, subuh, terbit, dhuha, dzuhur, ashar, maghrib, isya }
}

// Returns one listing for each town, however its rows are spread through the text.
pub fn read_listings(text: Str) -> List<Listing> {
  heading = Heading.read(text)
  plain_text = heading.text() + heading.rest
  var reader = csv.named_reader(plain_text, heading.separator), listings = Listings {}
  while next_row(edit reader, plain_text, heading.separator) {
    if decode_row(reader) is some(row) { listings.add(row) }
  }

  take listings.all
}

// Returns none for a blank row.
fn decode_row(reader: csv.Reader) -> Row? {
  if reader.row.all(cell => cell.is_blank()) { return none }
  reader.decode<Row>(csv.RecordOptions { trim_cells: true })
}

// Groups rows by town, in the order that the towns first come.
data Listings { all: List<Listing> = [], positions: Map<NameKey, Size> = Map() }

fn Listings.add(edit self, row: Row) fails Refused {
  position = @positions.get_or_insert(NameKey(row.town), @all.size)
  if position == @all.size { @all.push(Listing { name: row.town, zone: row.zone }) }
  edit listing = @all.get(position) else panic("each town has a listing")
  if listing.zone != row.zone { fail Refused { town: row.town, reason: :conflicting_zones } }
  listing.schedules.push(row.schedule())
}
