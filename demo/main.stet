// Shows a town's times, its countdown and its next reminder. The times in sample.csv are made up,
// and only cover a few days, so the moment is an argument. An app would use Clock.now().

import jadwal { Adjustments, Prayer, Reminder, Timetable }
import time

const sample: Str = embed "sample.csv"

fn main() -> u8 {
  if Env.args() is [town, moment] and time.parse("{moment}") is some(now) {
    show("{town}", now)
    return 0
  }

  Log.line("give a town and a moment, such as: Jakarta 2026-12-31T21:30:00+07:00")
  2
}

fn show(name: Str, now: Moment) {
  var timetable = Timetable()
  timetable.add_csv(sample)
  timetable.adjust(name, Adjustments { terbit: -2, maghrib: 3 })

  town = timetable.town(name)
  today = town.schedule(town.date_at(now))
  Console.print("{town.name}, {today.date} ({town.zone})")
  for prayer in Prayer.all {
    if today.get(prayer) is some(clock) { Console.print("  {prayer.name.pad_end(8)}{clock}") }
  }

  countdown = town.countdown(now)
  next = countdown.event
  Console.print("Next: {next.prayer.name} at {next.time}, in {wait_text(countdown.remaining)}")

  reminders = [Reminder { prayer: :subuh, before: 5h }, Reminder { prayer: :maghrib, before: 10m }]
  for alarm in town.next_alarms(reminders, now) {
    event = alarm.event
    Console.print(
      "Reminder for {event.prayer.name} on {event.date}: in {wait_text(alarm.at - now)}"
    )
  }
}

// Rounds up, so that a countdown never shows zero before its time.
fn wait_text(wait: Duration) -> Text {
  minutes = wait.round_up(1m) / 1m
  "{minutes / 60} h {minutes % 60} min"
}
