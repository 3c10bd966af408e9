// Cases that go through several calls in a row, as an app would.

import jadwal { Adjustments, ChosenDays, Refused, Reminder, Schedule, Timetable, Town }
import ./fortnight { jakarta, rings, stored }
import ./helpers { clock, january, usual_day, wib }
import ./sheet_text { sheet_of }

test "a town that's removed and imported again keeps nothing of what it was" {
  var timetable = stored(jakarta())
  timetable.add("Bogor", :wib, [usual_day(1)])
  timetable.adjust("Jakarta", Adjustments { maghrib: 3 })
  timetable.remove("Jakarta")
  timetable.add_csv(sheet_of([("JAKARTA", :wita, usual_day(2))]))
  expect timetable.town_names() == ["Bogor", "JAKARTA"]

  town = timetable.town("JAKARTA")
  expect town.zone == :wita and town.schedule(january(2)).maghrib == clock("18:14")
  expect town.schedule(january(1)) fails :date(date) and date == january(1)
}

test "a sheet that two towns would refuse is refused for the first" {
  var timetable = stored(jakarta(without_imsak: List.filled_by(14, day => day + 1)))
  timetable.adjust("Jakarta", Adjustments { subuh: -10 })
  (good, faulty) = (usual_day(2), Schedule { ..usual_day(2), ashar: clock("12:00") })

  expect timetable.add_csv(sheet_of([
    ("Jakarta", :wib, good),
    ("Bogor", :wib, faulty),
  ])) fails Refused(refused)
    and refused == Refused { town: "Jakarta", reason: :conflicting_adjustments(january(2), :subuh) }
  expect timetable.add_csv(sheet_of([
    ("Bogor", :wib, faulty),
    ("Jakarta", :wib, good),
  ])) fails Refused(refused)
    and refused == Refused { town: "Bogor", reason: :out_of_order(january(2), :ashar) }
  expect timetable.town_names() == ["Jakarta"]
}

test "an isya that's adjusted past midnight only clashes with the very next date" {
  var timetable = stored(jakarta())
  timetable.adjust("Jakarta", Adjustments { isya: 519 })
  expect timetable.town("Jakarta").schedule(january(14)).isya == clock("04:08+1")

  early = Schedule { ..usual_day(15), imsak: clock("04:08") }
  expect timetable.add_csv(sheet_of([("Jakarta", :wib, early)])) fails Refused(refused)
    and refused.reason == :conflicting_adjustments(january(15), :imsak)
    and refused.town == "Jakarta"

  later = Schedule { ..early, date: january(16) }
  timetable.add_csv(sheet_of([("Jakarta", :wib, later)]))
  expect timetable.town("Jakarta").published(january(16)) == later
}

test "a batch that stopped for a missing date goes on once that's imported" {
  var timetable = stored(jakarta(missing: [6]))
  reminders = [Reminder { prayer: :subuh }, Reminder { prayer: :dzuhur, before: 24h }]
  first = timetable.town("Jakarta").batch(reminders, wib(4, "00:00:00"), 10)
  expect first.alarms.map(alarm => alarm.at) == [wib(4, "04:19:00"), wib(4, "12:00:00")]
  expect first.missing == :date(january(6))

  timetable.add_csv(sheet_of([("Jakarta", :wib, usual_day(6))]))
  second = timetable.town("Jakarta").batch(reminders, wib(4, "12:00:00"), 3)
  expect second.alarms.map(alarm => alarm.at)
    == [wib(5, "04:19:00"), wib(5, "12:00:00"), wib(6, "04:19:00")]
  expect second.missing is none
}

test "a town in another zone has its own Friday, and its own last minute" {
  town = Town("Jayapura", :wit, List.filled_by(14, day => usual_day(day + 1)))
  fridays = Reminder { prayer: :subuh, days: ChosenDays(weekdays: [:friday]) }
  expect rings(town.next_alarms([fridays], wib(7, "23:00:00")))
    == [(wib(8, "02:19:00"), january(8))]

  countdown = town.countdown(wib(14, "17:28:00"))
  expect countdown.remaining == 1m and countdown.event.prayer == :isya
  expect town.countdown(wib(14, "17:29:00")) fails :date(date) and date == january(15)
}

fn a_minute_later(day: Int) -> Schedule {
  Schedule {
    date: january(day),
    imsak: clock("04:10"),
    subuh: clock("04:20"),
    terbit: clock("05:39"),
    dhuha: clock("06:09"),
    dzuhur: clock("12:01"),
    ashar: clock("15:27"),
    maghrib: clock("18:15"),
    isya: clock("19:30"),
  }
}

test "a second sheet for a name replaces the dates that it shares with the first" {
  var timetable = Timetable()
  timetable.add_csv(sheet_of([("Bogor", :wib, usual_day(1)), ("Bogor", :wib, usual_day(2))]))
  timetable.add_csv(sheet_of([
    ("Bogor", :wib, a_minute_later(2)),
    ("Bogor", :wib, a_minute_later(3)),
  ]))
  expect timetable.town_names() == ["Bogor"]

  town = timetable.town("Bogor")
  expect town.dates().map(date => town.schedule(date).maghrib)
    == ["18:14", "18:15", "18:15"].map(text => clock(text))
}
