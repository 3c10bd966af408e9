import jadwal { ClockTime, Schedule }
import time { Date }

pub fn january(day: Int) -> Date {
  Date { year: 2027, month: 1, day: 1 }.plus_days(day - 1) else panic("that's a date")
}

pub fn clock(text: Str) -> ClockTime { ClockTime.read(text) else panic("that's a time") }

pub fn ordinary_day(day: Int) -> Schedule {
  Schedule {
    date: january(day),
    imsak: clock("04:13"),
    subuh: clock("04:23"),
    terbit: clock("05:42"),
    dhuha: clock("06:12"),
    dzuhur: clock("12:03"),
    ashar: clock("15:29"),
    maghrib: clock("18:17"),
    isya: clock("19:31"),
  }
}

// The moment at which clocks in Jakarta show a time such as 04:13:00.
pub fn wib(day: Int, text: Str) -> Moment {
  time.parse("{january(day)}T{text}+07:00") else panic("that's a moment")
}
