// What an authority has published for one town, packed but not yet checked for order.

import time { DayNumber }
import ./calendar { Calendar }
import ./lanes
import ./packed { Days, Published, Row }
import ./problems { Refused }
import ./schedule { Prayer, Schedule }

pub data Edition { calendar: Calendar, days: Days } where calendar.size == days.size()

// Days and their dates, in any order.
pub type Rows { dates: List<DayNumber> = [], rows: List<Row> = [] } where dates.size == rows.size

// The schedules may come in any order and have gaps.
pub fn Edition.new(town: Str, schedules: [Schedule]) -> Edition fails Refused {
  var rows = Rows()
  for schedule in schedules.sorted_by(each => each.date.day_number()) {
    if not rows.push_later(schedule.date.day_number(), to_row(town, schedule)) {
      fail Refused { town, reason: :conflicting_days(schedule.date) }
    }
  }

  rows.pack_in_order() else panic("these dates were sorted")
}

// Returns these days, and those of an earlier edition for any other dates.
pub fn Edition.laid_over(self, calendar: Calendar, days: Days) -> Edition {
  require calendar.size == days.size()

  var all = Rows(), earlier = days.rows()
  rows = @days.rows()
  for index, date in @calendar.days() {
    if calendar.position(date) is some(position) {
      earlier[position] = rows[index]
    } else {
      all.push(date, rows[index])
    }
  }

  if all.is_empty() { return Edition { calendar, days: Days.pack_rows(earlier) } }
  all.extend(Rows { dates: calendar.days(), rows: earlier })
  all.pack() else panic("no date is here twice")
}

pub fn Edition.rows(self) -> Rows { Rows { dates: @calendar.days(), rows: @days.rows() } }

pub fn Rows.new() -> Rows { Rows {} }

pub fn Rows.is_empty(self) -> Bool { @dates.is_empty() }

pub inline fn Rows.push(edit self, date: DayNumber, row: Row) {
  @dates.push(date)
  @rows.push(row)
}

pub fn Rows.extend(edit self, more: Rows) {
  @dates.extend(more.dates)
  @rows.extend(more.rows)
}

pub fn Rows.clear(edit self) {
  @dates.clear()
  @rows.clear()
}

// Returns none if a date is here twice, with different times.
pub fn Rows.pack(self) -> Edition? {
  if @pack_in_order() is some(edition) { return edition }

  var sorted = Rows()
  for (date, row) in List
      .filled_by(@dates.size, i => (@dates[i], @rows[i]))
      .sorted_by(each => each.0) {
    if not sorted.push_later(date, row) { return none }
  }

  sorted.pack_in_order()
}

// Returns none unless each date is after the one before.
fn Rows.pack_in_order(self) -> Edition? {
  Edition { calendar: try Calendar.of(@dates), days: Days.pack_rows(@rows) }
}

// Adds a row unless it repeats the last. Returns false if it only repeats that one's date.
fn Rows.push_later(edit self, date: DayNumber, row: Row) -> Bool {
  if @dates.last() == date { return @rows.last() == row }
  @push(date, row)
  true
}

// A prayer's lane is its position in Prayer.
fn to_row(town: Str, schedule: Schedule) -> Row {
  var row: Row = [packed.unpublished; lanes.count]
  for lane, prayer in Prayer.all {
    clock = schedule.get(prayer) else continue
    row[lane] = Published.of(i16(clock.since_midnight))
      else fail Refused { town, reason: :out_of_range(schedule.date, prayer) }
  }

  row
}
