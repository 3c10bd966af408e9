import jadwal { Adjustments, ClockTime, Missing, Refused, Schedule, Timetable }
import ./helpers { clock, january, usual_day }

fn two_towns() -> Timetable {
  var timetable = Timetable()
  timetable.add("Kota Bogor", :wib, [usual_day(1), usual_day(2)])
  timetable.add("Ambon", :wit, [usual_day(1)])
  timetable.adjust("Kota Bogor", Adjustments { maghrib: 5 })
  timetable
}

test "a town is found in any case, but never by a similar name" {
  var timetable = two_towns()
  expect timetable.town(" KOTA bogor").name == "Kota Bogor"
  name = each("Bogor", "Kab. Bogor", "")
  expect timetable.town(name) fails :town(missing) and missing == name
  expect timetable.adjust(name, Adjustments {}) fails Missing.town(_)
  expect timetable.remove(name) fails :town(_)
}

test "an adjustment applies only to its own town" {
  timetable = two_towns()
  expect timetable.town("Kota Bogor").schedule(january(1)).maghrib == clock("18:19")
  expect timetable.town("Ambon").schedule(january(1)) == usual_day(1)
}

test "a later edition corrects and extends a town, which keeps its adjustments" {
  var timetable = two_towns()
  corrected = Schedule { ..usual_day(2), maghrib: clock("18:10") }
  timetable.add("kota bogor", :wib, [usual_day(3), corrected])
  town = timetable.town("Kota Bogor")
  expect town.dates().map(date => town.published(date)) == [usual_day(1), corrected, usual_day(3)]
  expect town.schedule(january(2)).maghrib == clock("18:15")
  expect timetable.town_names() == ["Kota Bogor", "Ambon"]
}

test "an edition is refused if the town's adjustments or zone don't fit it" {
  var timetable = two_towns()
  tight = Schedule { ..usual_day(3), isya: clock("18:17") }
  expect timetable.add("Kota Bogor", :wib, [tight]) fails Refused {
    reason: :conflicting_adjustments(_, :isya),
    ..,
  }

  expect timetable.add("Kota Bogor", :wit, [usual_day(3)]) fails Refused {
    reason: :conflicting_zones,
    ..,
  }

  expect timetable.town("Kota Bogor").dates() == [january(1), january(2)]
}

test "a removed town is missing" {
  var timetable = two_towns()
  timetable.remove("kota bogor")
  expect timetable.town_names() == ["Ambon"]
  expect timetable.town("Kota Bogor") fails :town(_)
}

test "editions add up to the latest schedule for each date" (editions: List<List<(u8, u8)>>) {
  var timetable = Timetable(), latest = Map<Int, Schedule>()
  timetable.add("Ambon", :wit, [])
  for edition in editions.first_items(4) {
    // An isya that's over 96 minutes from the others makes a wide day.
    days = Map.of(
      edition,
      ((day, delay)) => (
        Int(day % 12),
        Schedule {
          ..usual_day(day % 12),
          isya: ClockTime { since_midnight: 1169 + Int(delay) / 2 },
        },
      ),
    )

    timetable.add("Ambon", :wit, days.values())
    for day, schedule in days { latest[day] = schedule }
    town = timetable.town("Ambon")
    expect town.dates().map(date => town.published(date))
      == latest.values().sorted_by(each => each.date)
  }
}
