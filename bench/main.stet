// Times the package on the whole country, beside a plain list of schedules. Its one optional
// argument is the number of days.

import jadwal { Adjustments, Event, Prayer, Reminder, Schedule, Timetable }
import random
import extra/timing
import ./nation

const adjustments = Adjustments { subuh: 2, terbit: -2, maghrib: 3 }

data PlainTown { offset: Duration, adjustments: Adjustments, schedules: List<Schedule> }

fn PlainTown.next(self, now: Moment) -> Event? {
  start = nation.new_year.start_of_day() - @offset
  for day in (now - start) / 24h..@schedules.size {
    schedule = @schedules[day]
    for prayer in Prayer.all {
      var time = schedule.get(prayer) else continue
      time.since_midnight += @adjustments.get(prayer)
      at = start + Duration.from_seconds(86_400 * day + 60 * time.since_midnight)
      if at > now { return Event { prayer, date: schedule.date, time, at } }
    }
  }

  none
}

fn main() {
  days = if Env.args() is [count] {
    count.to_int() else panic("give a number of days")
  } else {
    365
  }

  text = nation.csv_text(days)

  before_import = Clock.monotonic()
  var imported = Timetable()
  imported.add_csv(text)
  Console.print("imported {text.size} bytes of CSV in {Clock.monotonic() - before_import}")

  for name in imported.town_names() { imported.adjust(name, adjustments) }
  saved = imported.to_bytes()
  before_load = Clock.monotonic()
  timetable = Timetable.from_bytes(saved)
  Console.print("loaded {saved.size} saved bytes in {Clock.monotonic() - before_load}")

  time_queries(timetable, days)
}

fn time_queries(timetable: Timetable, days: Int) {
  towns = timetable.town_names().map(name => copy timetable.town(name))
  plain = List.filled_by(nation.towns, town => PlainTown {
    offset: 1h * Int(nation.zone(town).hours_from_utc),
    adjustments,
    schedules: List.filled_by(days, day => nation.schedule(town, day)),
  })

  reminders = Prayer.all.map(prayer => Reminder { prayer, before: 10m })
  var rng = random.new(1)
  for count in [1, nation.towns] {
    queries = timing.inputs(List.filled_by(200_000, _ => {
      date = nation.schedule(0, rng.below(days - 3)).date
      (rng.below(count), date, date.start_of_day() + 1s * rng.below(86_400))
    }))

    report = timing.run((edit bench) => {
      bench.time("plain next", queries, ((town, _, now)) => plain[town].next(now))
      bench.time("next", queries, ((town, _, now)) => towns[town].next(now))
      bench.time("schedule", queries, ((town, date, _)) => towns[town].schedule(date))
      bench.time(
        "next_alarms",
        queries,
        ((town, _, now)) => towns[town].next_alarms(reminders, now),
      )
    })

    Console.print("\nRandom moments in {count.with_noun("town", "towns")}\n{report.text()}")
  }
}
