// A made-up timetable for as many towns as Indonesia has cities and regencies. Its times drift over
// the year about as much as real ones do.

import jadwal { ClockTime, Prayer, Schedule, Zone }
import math { tau }
import time { Date }

pub const towns = 514
pub const new_year = Date { year: 2027, month: 1, day: 1 }

pub fn town_name(town: Int) -> Text { "Kota {town}" }

pub fn zone(town: Int) -> Zone { Zone.all[town % 3] }

pub fn schedule(town: Int, day: Int) -> Schedule {
  season = tau * F64(day) / 365.25
  noon = 680 + town % 80 + (15.0 * (2.0 * season).sin()).to_int_clamped(-15, 15)
  half_day = 365 + (F64(town % 25) * season.cos()).to_int_clamped(-25, 25)
  Schedule {
    date: Date.from_day_number(new_year.day_number() + day),
    imsak: clock(noon - half_day - 85),
    subuh: clock(noon - half_day - 75),
    terbit: clock(noon - half_day),
    dhuha: clock(noon - half_day + 28),
    dzuhur: clock(noon),
    ashar: clock(noon + 200),
    maghrib: clock(noon + half_day),
    isya: clock(noon + half_day + 72),
  }
}

fn clock(since_midnight: Int) -> ClockTime { ClockTime { since_midnight } }

pub fn csv_text(days: Int) -> Text { sheet(days, schedule) }

// A later edition of March, in which ashar is a minute later.
pub fn corrections() -> Text {
  sheet(31, (town, day) => {
    var corrected = schedule(town, 59 + day)
    corrected.ashar.since_midnight += 1
    corrected
  })
}

fn sheet(days: Int, schedule_for: fn(Int, Int) -> Schedule) -> Text {
  var text = "town,zone,date,imsak,subuh,terbit,dhuha,dzuhur,ashar,maghrib,isya\n"
  for town in 0..towns {
    for day in 0..days {
      times = schedule_for(town, day)
      text.add("{town_name(town)},{zone(town)},{times.date}")
      for time in Prayer.all.filter_map(prayer => times.get(prayer)) { text.add(",{time}") }
      text.push('\n')
    }
  }

  text
}
