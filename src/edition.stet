// What an authority has published for one town, packed but not yet checked for order.

part edition_terms

import time { DayNumber }
import ./calendar { Calendar }
import ./lanes
import ./packed { Days, Published, Row }
import ./problems { Refused }
import ./schedule { Prayer, Schedule }

pub data Edition { calendar: Calendar, days: Days } where calendar.size == days.size()

// Days and their dates, in any order.
pub type Rows { dates: List<DayNumber> = [], rows: List<Row> = [] } where dates.size == rows.size

// The schedules may come in any order and have gaps.
pub fn Edition.new(town: Str, schedules: [Schedule]) -> Edition fails Refused {
  claim succeeds == could_be_published(schedules)
  claim if succeeds { result.is_of(schedules) }

  var rows = Rows()
  sorted = schedules.sorted_by(each => each.date.day_number())
  for done, schedule in sorted {
    invariant every i in 0..done {
      any k, date in rows.dates {
        date == sorted[i].date.day_number() and is_row_of(rows.rows[k], sorted[i])
      }
    }

    invariant every k, date in rows.dates {
      any i in 0..done {
        date == sorted[i].date.day_number() and is_row_of(rows.rows[k], sorted[i])
      }
    }

    if not rows.push_later(schedule.date.day_number(), to_row(town, schedule)) {
      fail Refused { town, reason: :conflicting_days(schedule.date) }
    }
  }

  edition = rows.pack_in_order() else panic("these dates were sorted")
  prove every schedule in sorted { is_in_range(schedule) and edition.has_schedule(schedule) }
  prove every schedule in schedules { is_in_range(schedule) and edition.has_schedule(schedule) }
  edition
}

// Returns these days, and those of an earlier edition for any other dates.
pub fn Edition.laid_over(self, calendar: Calendar, days: Days) -> Edition {
  require calendar.size == days.size()
  claim every day: Int {
    result.has(day) == (@has(day) or calendar.position(day) is not none)
  }

  claim every day: Int {
    every prayer: Prayer {
      result.minute(day, prayer)
        == if @has(day) { @minute(day, prayer) } else { days.on(calendar, day, prayer) }
    }
  }

  var all = Rows(), earlier = days.rows()
  rows = @days.rows()
  dates = @calendar.days()
  spec was = earlier
  proof calendar.has_one_day_at_each_position()
  for index, date in dates {
    invariant every day: Int {
      if calendar.position(day) is some(position) {
        earlier[position]
          == if @calendar.position(day) is some(i) and i < index { rows[i] } else { was[position] }
      }
    }

    invariant every k, day in all.dates {
      calendar.position(day) is none
        and @calendar.position(day) is some(i)
        and all.rows[k] == rows[i]
    }

    invariant every i in 0..index {
      calendar.position(dates[i]) is not none or all.dates.has(dates[i])
    }

    if calendar.position(date) is some(position) {
      earlier[position] = rows[index]
    } else {
      all.push(date, rows[index])
    }
  }

  if all.is_empty() { return Edition { calendar, days: Days.pack_rows(earlier) } }
  all.extend(Rows { dates: calendar.days(), rows: earlier })

  prove every day: Int {
    if calendar.position(day) is none and @calendar.position(day) is some(i) {
      all.has(day, rows[i])
    }
  }

  all.pack() else panic("no date is here twice")
}

pub fn Edition.rows(self) -> Rows { Rows { dates: @calendar.days(), rows: @days.rows() } }

pub fn Rows.new() -> Rows { Rows {} }

pub fn Rows.is_empty(self) -> Bool { @dates.is_empty() }

pub inline fn Rows.push(edit self, date: DayNumber, row: Row) {
  @dates.push(date)
  @rows.push(row)
}

pub fn Rows.extend(edit self, more: Rows) {
  @dates.extend(more.dates)
  @rows.extend(more.rows)
}

pub fn Rows.clear(edit self) {
  @dates.clear()
  @rows.clear()
}

// Returns none if a date is here twice, with different times.
pub fn Rows.pack(self) -> Edition? {
  claim if result is some(edition) { edition.holds(self) }

  if @pack_in_order() is some(edition) { return edition }

  var sorted = Rows()
  pairs = List.filled_by(@dates.size, i => (@dates[i], @rows[i])).sorted_by(each => each.0)
  for done, (date, row) in pairs {
    invariant every i in 0..done { sorted.has(pairs[i].0, pairs[i].1) }
    invariant every day in sorted.dates { @dates.has(day) }

    if not sorted.push_later(date, row) { return none }
  }

  sorted.pack_in_order()
}

// Returns none unless each date is after the one before.
fn Rows.pack_in_order(self) -> Edition? {
  claim if result is some(edition) { edition.holds(self) }

  Edition { calendar: try Calendar.of(@dates), days: Days.pack_rows(@rows) }
}

// Adds a row unless it repeats the last. Returns false if it only repeats that one's date.
fn Rows.push_later(edit self, date: DayNumber, row: Row) -> Bool {
  if @dates.last() == date { return @rows.last() == row }
  @push(date, row)
  true
}

// A prayer's lane is its position in Prayer.
fn to_row(town: Str, schedule: Schedule) -> Row {
  claim if succeeds { is_row_of(result, schedule) } else { not is_in_range(schedule) }

  var row: Row = [packed.unpublished; lanes.count]
  for lane, prayer in Prayer.all {
    clock = schedule.get(prayer) else continue
    row[lane] = Published.of(i16(clock.since_midnight))
      else fail Refused { town, reason: :out_of_range(schedule.date, prayer) }
  }

  row
}
