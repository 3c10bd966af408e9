// Imports a year for every town, saves and reloads it, and checks its size and each of its times.

import jadwal { Adjustments, Prayer, Timetable }
import ../bench/nation

const days = 365

fn main() {
  var imported = Timetable()
  imported.add_csv(nation.csv_text(days))
  for name in imported.town_names() { imported.adjust(name, Adjustments { terbit: -2 }) }

  saved = imported.to_bytes()
  Console.print("{saved.size} bytes for {nation.towns * days} days")
  if 10 * saved.size > 84 * nation.towns * days { panic("a day takes over 8.4 bytes") }

  timetable = Timetable.from_bytes(saved)
  for number in 0..nation.towns {
    town = timetable.town(nation.town_name(number))
    offset = 1h * Int(nation.zone(number).hours_from_utc)
    var now = nation.new_year.start_of_day() - offset
    for day in 0..days {
      published = nation.schedule(number, day)
      if town.published(published.date) != published { panic("a day didn't read back") }

      for prayer in Prayer.all {
        time = published.get(prayer) else panic("these days have all eight times")
        minute = time.since_midnight - (if prayer == :terbit { 2 } else { 0 })
        event = town.next(now)
        now = published.date.start_of_day() - offset + 1m * minute
        if event.prayer != prayer or event.at != now { panic("the next time is wrong") }
      }
    }
  }
}
