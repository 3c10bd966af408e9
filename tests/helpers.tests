import jadwal { ClockTime, Schedule }
import time { Date }

pub fn january(day: Int) -> Date {
  Date { year: 2027, month: 1, day: 1 }.plus_days(day - 1) else panic("that's a date")
}

pub fn clock(text: Str) -> ClockTime { ClockTime.read(text) else panic("that's a time") }

// The times that most tests start from.
pub fn usual_day(day: Int) -> Schedule {
  Schedule {
    date: january(day),
    imsak: clock("04:09"),
    subuh: clock("04:19"),
    terbit: clock("05:38"),
    dhuha: clock("06:08"),
    dzuhur: clock("12:00"),
    ashar: clock("15:26"),
    maghrib: clock("18:14"),
    isya: clock("19:29"),
  }
}

// The moment at which clocks in Jakarta show a time such as 04:09:00.
pub fn wib(day: Int, text: Str) -> Moment {
  time.parse("{january(day)}T{text}+07:00") else panic("that's a moment")
}
