// Turns a day's number into its date by a table, since working it out costs more than all the rest
// of a countdown. Any day outside the table is still worked out.

must not panic

import time { Date, DayNumber }
import ./problems { Missing }

// The table runs from 2020 to 2064. It takes 64 KB, of which an app reads a page or two.
pub const first_day = 18_262
pub const days = 1 << 14

data Entry { year: u16, month: u8, day: u8 }
  where year <= 9999 and 1 <= month <= 12 and 1 <= day <= days_in_month(year, month)

// Unlike `time.days_in_month`, this lets the compiler drop its test of each Date that's made here.
fn days_in_month(year: Int, month: Int) -> Int {
  if month == 2 {
    if year % 4 == 0 and (year % 100 != 0 or year % 400 == 0) { 29 } else { 28 }
  } else if month == 4 or month == 6 or month == 9 or month == 11 {
    30
  } else {
    31
  }
}

const entries = all_entries()

fn all_entries() -> [Entry; days] {
  var all = [entry_for(first_day); days]
  for offset in 0..days { all[offset] = entry_for(first_day + offset) }
  all
}

fn entry_for(day: DayNumber) -> Entry {
  date = Date.from_day_number(day)
  Entry { year: u16(date.year), month: u8(date.month), day: u8(date.day) }
}

// The build works this out, since a proof can't go through so long a table.
const is_right = entries_are_right()

fn entries_are_right() -> Bool {
  every offset in 0..days {
    date_in(entries[offset]) == Date.from_day_number(first_day + offset)
  }
}

inline fn date_in(entry: Entry) -> Date {
  Date { year: entry.year, month: entry.month, day: entry.day }
}

pub inline fn date_of(day: Int) -> Date fails Missing {
  claim if DayNumber.of(day) is none {
    fails :outside_calendar
  } else {
    succeeds and result.day_number() == day
  }

  if first_day <= day < first_day + days { date_after(day - first_day) } else { work_out(day) }
}

// Returns the date that's this many days after the table's first.
pub inline fn date_after(offset: Size) -> Date {
  require offset < days
  claim result.day_number() == first_day + offset

  prove is_right
  proof time.date_round_trip_from_day(first_day + offset)
  date_in(entries[offset])
}

fn work_out(day: Int) -> Date fails Missing {
  Date.from_day_number(DayNumber.of(day) else fail :outside_calendar)
}

test "every day in the table, and on either side of it, has its own date" {
  for day in first_day - 400..first_day + days + 400 {
    expect date_of(day) == Date.from_day_number(day)
  }
}
