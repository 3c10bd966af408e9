// Asks about reminders whose days are far off, or that leave out very many dates. Every alarm
// carries its reminder, so if those dates were copied for each, this would take gigabytes.

import jadwal { ChosenDays, Reminder, Town }
import time { Date }
import ../bench/nation

const days = 3650
const first_date = Date { year: 0, month: 1, day: 1 }
const last_date = Date { year: 9999, month: 12, day: 31 }

fn main() {
  schedules = List.filled_by(days, day => nation.schedule(0, day))
  town = Town("Anywhere", :wib, schedules)
  (first, last) = (schedules[0].date, schedules[days - 1].date)
  (dawn, dusk) = (Moment.from_seconds(-500_000_000_000), Moment.from_seconds(500_000_000_000))

  // Every date in the calendar that the town lacks is left out.
  all_others = first_date.through(last_date).filter(date => date < first or date > last)
  stored = Reminder {
    prayer: :subuh,
    days: timed(
      "choosing",
      () => ChosenDays(first: first_date, last: last_date, except: all_others),
    ),
  }

  alarms = timed("every alarm", () => town.alarms([stored], dawn, dusk))
  if alarms.map(alarm => alarm.event.date) != town.dates() { panic("a day didn't ring once") }

  after = timed("after the last", () => town.next_alarms([stored], alarms[days - 1].at))
  if not after.is_empty() { panic("the reminder isn't over") }

  daily = Reminder { prayer: :isya }
  found = timed("the longest check", () => town.check_reminder(daily, first_date, last_date))
  if found.missing != all_others { panic("the check is wrong") }

  // Neither of the others rings before the last date.
  reminders = [
    daily,
    Reminder { prayer: :subuh, days: ChosenDays(first: last_date) },
    Reminder { prayer: :subuh, days: ChosenDays(except: town.dates()) },
  ]

  timed("a year of next alarms", () => {
    var now = first.start_of_day()
    for schedule in schedules[..365] {
      [alarm] = town.next_alarms(reminders, now) else panic("there's one alarm")
      if alarm.event.date != schedule.date { panic("the next alarm is wrong") }
      now = alarm.at
    }
  })
}

fn timed<T, E>(name: Str, work: fn() -> T fails E) -> T fails E {
  start = Clock.monotonic()
  answer = work()
  Console.print("{name}: {Clock.monotonic() - start}")
  answer
}
