// Reads an authority's timetable from CSV, with a row for each town and date.

part heading, joined_rows, scan, pattern

import csv
import masks
import time { Date, DayNumber }
import ./edition { Edition, Rows }
import ./lanes
import ./names { NameKey }
import ./packed
import ./problems { Refused }
import ./schedule { ClockTime, Prayer, Schedule, minutes_per_day }
import ./town { Zone }

pub data Listing { name: Text, zone: Zone, schedules: List<Schedule> = [] }

type TownName = Text where not names.is_blank(it), "can't be blank"

data Row {
  town: TownName,
  zone: Zone,
  date: Date,
  imsak: ClockTime?,
  subuh: ClockTime,
  terbit: ClockTime?,
  dhuha: ClockTime?,
  dzuhur: ClockTime,
  ashar: ClockTime,
  maghrib: ClockTime,
  isya: ClockTime,
}

Row is csv.Csv

// Returns one listing for each town, however its rows are spread through the text.
pub fn read_listings(text: Str) -> List<Listing> {
  heading = Heading.read(text)
  plain_text = heading.text() + heading.rest
  var reader = csv.named_reader(plain_text, heading.separator)
  var listings = List<Listing>(), positions = Map<NameKey, Size>()
  loop {
    has_row = reader.next() catch problem {
      // Quotes in two different columns join rows into one of the wrong length.
      if problem.kind is :wrong_cell_count {
        refuse_if_joined_by(problem.line, plain_text, heading.separator)
      }

      fail problem
    }

    if not has_row { break }
    refuse_if_joined(reader, heading.separator)
    if reader.row.all(cell => cell.is_blank()) { continue }
    Row { town, zone, date, imsak, subuh, terbit, dhuha, dzuhur, ashar, maghrib, isya } =
      reader.decode<Row>(csv.RecordOptions { trim_cells: true })

    position = positions.get_or_insert(NameKey(town), listings.size)
    if position == listings.size { listings.push(Listing { name: town, zone }) }
    edit listing = listings.get(position) else panic("each town has a listing")
    if listing.zone != zone { fail Refused { town, reason: :conflicting_zones } }
    listing.schedules.push(Schedule {
      date,
      imsak,
      subuh,
      terbit,
      dhuha,
      dzuhur,
      ashar,
      maghrib,
      isya,
    })
  }

  listings
}
