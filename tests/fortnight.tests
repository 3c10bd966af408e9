// Two weeks in Jakarta, which many tests start from.

import jadwal { Alarm, Schedule, Timetable, Town }
import time { Date }
import ./helpers { usual_day }

// From Friday 2027-01-01 to Thursday 2027-01-14.
pub fn jakarta(missing: [Int] = [], without_imsak: [Int] = []) -> Town {
  var schedules = List<Schedule>()
  for day in 1..=14 {
    if missing.has(day) { continue }
    var schedule = usual_day(day)
    if without_imsak.has(day) { schedule.imsak = none }
    schedules.push(schedule)
  }

  Town("Jakarta", :wib, schedules)
}

// A timetable that has just this town's published times.
pub fn stored(town: Town) -> Timetable {
  var timetable = Timetable()
  timetable.add(town.name, town.zone, town.dates().map(date => town.published(date)))
  timetable
}

// When each alarm rings, and the date that it's for.
pub fn rings(alarms: [Alarm]) -> List<(Moment, Date)> {
  alarms.map(alarm => (alarm.at, alarm.event.date))
}
