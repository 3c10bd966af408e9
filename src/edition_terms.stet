// The terms that an edition's claims are stated in. A `day` is a date's number.

part of edition

pub spec fn Edition.has(self, day: Int) -> Bool { @calendar.position(day) is not none }

pub spec fn Edition.minute(self, day: Int, prayer: Prayer) -> Int? {
  @days.on(@calendar, day, prayer)
}

// Whether it has each of these schedules, and no other date.
pub spec fn Edition.is_of(self, schedules: [Schedule]) -> Bool {
  (every schedule in schedules { @has_schedule(schedule) })
    and every day: Int { @has(day) == has_day(schedules, day) }
}

spec fn Edition.has_schedule(self, schedule: Schedule) -> Bool {
  every prayer: Prayer {
    @minute(schedule.date.day_number(), prayer) == schedule.minute(prayer)
  }
}

pub spec fn has_day(schedules: [Schedule], day: Int) -> Bool {
  any schedule in schedules { schedule.date.day_number() == day }
}

// Whether each time is on its own date or the next, and no date is given two ways.
pub spec fn could_be_published(schedules: [Schedule]) -> Bool {
  every a in schedules {
    is_in_range(a) and every b in schedules {
      if a.date == b.date {
        every prayer: Prayer { a.minute(prayer) == b.minute(prayer) }
      }
    }
  }
}

spec fn is_in_range(schedule: Schedule) -> Bool {
  every prayer: Prayer {
    if schedule.minute(prayer) is some(minute) { 0 <= minute < 2 * 1440 }
  }
}

spec fn is_row_of(row: Row, schedule: Schedule) -> Bool {
  is_in_range(schedule)
    and every prayer: Prayer { row[Int(prayer)] == (schedule.minute(prayer) else -1) }
}

// Whether it has each of these rows, and no other date.
spec fn Edition.holds(self, rows: Rows) -> Bool {
  (every i, date in rows.dates { @has_row(date, rows.rows[i]) }) and every day: DayNumber {
    if @has(day) { rows.dates.has(day) }
  }
}

spec fn Edition.has_row(self, day: Int, row: Row) -> Bool {
  @has(day) and every prayer: Prayer { @minute(day, prayer) == minute_in(row, prayer) }
}

spec fn minute_in(row: Row, prayer: Prayer) -> Int? {
  if 0 <= row[Int(prayer)] < 2 * 1440 { Int(row[Int(prayer)]) } else { none }
}

spec fn Rows.has(self, day: Int, row: Row) -> Bool {
  any i, date in @dates { date == day and @rows[i] == row }
}
