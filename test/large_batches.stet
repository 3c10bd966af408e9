// Asks for a century of alarms in one batch, beside reminders that take a long search and never
// ring. If those were searched again for each alarm, this would take hours.

import jadwal { ChosenDays, Prayer, Reminder, Schedule, Town }
import time { Date }
import ../bench/nation

const days = 36_500
const last_date = Date { year: 9999, month: 12, day: 31 }

fn main() {
  schedules = List.filled_by(days, day => Schedule { ..nation.schedule(0, day), imsak: none })
  town = Town("Anywhere", :wib, schedules)
  (first, last) = (schedules[0].date, schedules[days - 1].date)
  eve = first.start_of_day() - 7h - 1us
  prayers: [Prayer; 5] = [:subuh, :dzuhur, :ashar, :maghrib, :isya]
  daily = prayers.map(prayer => Reminder { prayer })
  expected = town.alarms(daily, eve + 1us, eve + 24h * days)

  unpublished = Reminder { prayer: :imsak }
  left_out = Reminder { prayer: :subuh, days: ChosenDays(except: first.through(last_date)) }
  for reminders in [daily, daily + [unpublished], daily + [left_out]] {
    start = Clock.monotonic()
    batch = town.batch(reminders, eve, Int.max_value())
    Console.print("{batch.alarms.size} alarms: {Clock.monotonic() - start}")

    if batch.alarms != expected { panic("the alarms are wrong") }
    if not (batch.missing is some(:date(date)) and date == last.plus_days(1)) {
      panic("the missing date is wrong")
    }
  }
}
