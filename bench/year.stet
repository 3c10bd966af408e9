// Times a year of an offline app's use. Its one optional argument is how often to repeat the year.
// It prints a digest of every answer, so that two builds can be compared, and logs each part's
// time.

import jadwal { Adjustments, Alarm, Event, Prayer, Reminder, Schedule, Timetable, Town }
import time { Date }
import ./nation

const starts = 100
const favorites = 5

type Part =
  | import_year
  | import_month
  | adjust
  | save
  | load
  | today
  | month
  | countdown
  | week
  | next_alarms

type Meter { spent: [Duration; 10] = [0s; 10], since: MonotonicTime, digest: u64 = 0 }

// Charges the time since the last call to a part.
fn Meter.finish(edit self, part: Part) {
  now = Clock.monotonic()
  @spent[Int(part)] += now - @since
  @since = now
}

fn Meter.show(edit self, digest: Int) { @digest = @digest.rotate_left(1) +% u64.wrap(digest) }

fn date_digest(date: Date) -> Int { 512 * Int(date.year) + 32 * Int(date.month) + date.day }

fn schedule_digest(schedule: Schedule) -> Int {
  date_digest(schedule.date)
    + Prayer.all.sum(prayer => (Int(prayer) + 1) * (schedule.get(prayer)?.since_midnight else 0))
}

fn event_digest(event: Event) -> Int {
  event.at.micros() + date_digest(event.date) + 8 * event.time.since_midnight + Int(event.prayer)
}

fn alarm_digest(alarm: Alarm) -> Int {
  alarm.at.micros() + alarm.reminder.before.micros() + event_digest(alarm.event)
}

fn main() {
  years = if Env.args() is [count] {
    count.to_int() else panic("give a number of years")
  } else {
    1
  }

  (sheet, corrections) = (nation.csv_text(365), nation.corrections())

  var meter = Meter { since: Clock.monotonic() }
  for _ in 0..years {
    var saved = install(sheet, corrections, edit meter)
    for start in 0..starts { run_app(start, edit saved, edit meter) }
  }

  Console.print("{meter.digest.hex(16)}")
  for part in Part.all { Log.line("{part.name} {meter.spent[Int(part)] / years}") }

  Log.line("a year {meter.spent.sum() / years}")
}

fn install(sheet: Str, corrections: Str, edit meter: Meter) -> List<u8> {
  var timetable = Timetable()
  timetable.add_csv(sheet)
  meter.finish(:import_year)

  timetable.add_csv(corrections)
  meter.finish(:import_month)

  for number, name in timetable.town_names() { timetable.adjust(name, adjustments(number)) }
  meter.finish(:adjust)

  saved = timetable.to_bytes()
  meter.finish(:save)
  saved
}

fn adjustments(seed: Int) -> Adjustments {
  Adjustments { subuh: seed % 3, terbit: -2, dzuhur: 1 + seed % 4, maghrib: 3, isya: seed % 5 }
}

fn run_app(start: Int, edit saved: List<u8>, edit meter: Meter) {
  now = nation.new_year.start_of_day() + 79h * start + 17m
  var timetable = Timetable.from_bytes(saved)
  meter.finish(:load)

  names = timetable.town_names()
  for name in names {
    town = timetable.town(name)
    meter.show(schedule_digest(town.schedule(town.date_at(now))))
    meter.show(event_digest(town.next(now)))
  }

  meter.finish(:today)

  for favorite in 0..favorites {
    browse(timetable.town(names[(start + 103 * favorite) % names.size]), now, edit meter)
  }

  if start % 10 == 9 {
    timetable.adjust(names[start], adjustments(start + 1))
    meter.finish(:adjust)
    saved = timetable.to_bytes()
    meter.finish(:save)
  }
}

fn browse(town: Town, now: Moment, edit meter: Meter) {
  today = town.date_at(now)
  for day in 0..30 {
    date = today.plus_days(day) else panic("that's a date")
    meter.show(schedule_digest(town.schedule(date)))
  }

  meter.finish(:month)

  for second in 0..3 * 3600 {
    countdown = town.countdown(now + 1s * second)
    meter.show(event_digest(countdown.event) + countdown.remaining.micros())
  }

  meter.finish(:countdown)

  reminders = Prayer.all.map(prayer => Reminder { prayer, before: 5m * (Int(prayer) % 3) })
  for alarm in town.alarms(reminders, now, now + 7 * 24h) { meter.show(alarm_digest(alarm)) }
  meter.finish(:week)

  var at = now
  while at < now + 30 * 24h {
    for alarm in town.next_alarms(reminders, at) {
      meter.show(alarm_digest(alarm))
      at = alarm.at
    }
  }

  meter.finish(:next_alarms)
}
