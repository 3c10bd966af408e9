// Which names are one town, wherever a town is named.

import codec
import csv
import jadwal { Adjustments, Missing, Refused, Schedule, Timetable }
import ./helpers { clock, january, ordinary_day, wib }

const header = "town,zone,date,imsak,subuh,terbit,dhuha,dzuhur,ashar,maghrib,isya\n"

fn row(town: Str, day: Int = 1, maghrib: Str = "18:14", zone: Str = "WIB") -> Text {
  "{town},{zone},{january(day)},04:09,04:19,05:38,06:08,12:00,15:26,{maghrib},19:29\n"
}

fn imported(rows: Str) -> Timetable {
  var timetable = Timetable()
  timetable.add_csv(header + rows)
  timetable
}

test "a correction that was copied from a web page reaches its town" {
  var timetable = imported(row("Kota Bogor"))
  timetable.adjust("Kota Bogor", Adjustments { maghrib: 2 })
  name = each("Kota\u{a0}Bogor", "Kota  Bogor", "Kota \u{200b}Bogor")
  timetable.add_csv(header + row(name, maghrib: "18:17"))
  expect timetable.town_names() == ["Kota Bogor"]

  town = timetable.town("Kota Bogor")
  expect town.published(january(1)).maghrib == clock("18:17")
  expect town.schedule(january(1)).maghrib == clock("18:19")
  countdown = town.countdown(wib(1, "18:00:00"))
  expect countdown.remaining == 19m and countdown.event.prayer == :maghrib
}

test "one sheet's rows make one town, however they space its name" {
  timetable = imported(
    row("Kota Bogor") + row("Kota  Bogor", 2) + row("\u{feff}KOTA \u{200b} Bo\u{ad}gor \u{200e}", 3)
  )

  expect timetable.town_names() == ["Kota Bogor"]
  expect timetable.town("Kota Bogor").dates() == [january(1), january(2), january(3)]
}

test "a sheet can't give a date two times by spacing a name in two ways" {
  text = header + row("Kota Bogor") + row("Kota\u{202f}Bogor", maghrib: "18:17")
  var timetable = Timetable()
  expect timetable.add_csv(text) fails Refused { reason: :conflicting_days(date), .. }
    and date == january(1)
  expect timetable.town_names().is_empty()
}

test "any kind of space names the same town, but no space or a hyphen doesn't" {
  var timetable = imported(row("Kota Bogor"))
  expect timetable.add_csv(header + row("Kota\u{a0}Bogor", zone: "WITA")) fails Refused {
    reason: :conflicting_zones,
    ..,
  }

  for name in ["KotaBogor", "Kota\u{200b}Bogor", "Kota-Bogor", "Bogor"] {
    expect timetable.town(name) fails :town(missing) and missing == name
  }

  timetable.remove("kota\tbogor")
  expect timetable.town_names().is_empty()
}

test "a schedule that's added under a long name with no-break spaces reaches its town" {
  name = "Kab. Kepulauan Siau Tagulandang Biaro"
  var timetable = imported(row(name))
  day = Schedule { ..timetable.town(name).published(january(1)), date: january(2) }
  timetable.add(name.replace(" ", "\u{a0}"), :wib, [day])
  expect timetable.town_names() == [name]
  expect timetable.town(name).dates() == [january(1), january(2)]
}

test "a name of invisible characters is refused as blank" {
  expect imported(row("\u{200e} \u{ad}")) fails csv.RecordError {
    line: 2,
    column: "town",
    message,
    ..,
  } and message == "can't be blank"
}

// The bytes in these two tests were written by a version that told the two spellings apart.
test "a town that was saved with a no-break space is found by an ordinary one" {
  (ending, maghrib) = each(
    ("000000000000000043574942213609c9", "18:14"),
    ("0000000000000200435749422a97c184", "18:16"),
  )

  saved = try codec.from_hex(
    "81b82fa1051b24df309ea9a6c8d7df83c93ae1a13df660e908f900030152017001d0029e0346049104eb0180"
      + "808080808080804b4b6f7461c2a0426f676f728209f7fcfaa103f461c090f8bb001953511953510148{ending}"
  )

  timetable = Timetable.from_bytes(saved)
  expect timetable.town_names() == ["Kota\u{a0}Bogor"]
  town = timetable.town("Kota Bogor")
  expect town.published(january(1)).maghrib == clock("18:14")
  expect town.schedule(january(1)).maghrib == clock(maghrib)
}

test "saved bytes that hold one town under two spellings are refused" {
  saved = try codec.from_hex(
    "81b82fa2051b24df309ea9a6c8d7df83c93ae1a13df660e908f900030152017001d0029e0346049104eb0180"
      + "808080808080804a4b6f746120426f676f728209f7fcfaa103f461c090f8bb00195351195351014800000000"
      + "000000004357494283c93ae1a13df660e908f900030152017001d0029e0349049104eb018080808080808080"
      + "4b4b6f7461c2a0426f676f728209f7fcfaa103f461c090f8bb00195351195351014800000000000000004357"
      + "4942a12a24b4"
  )

  expect Timetable.from_bytes(saved) fails :invalid_contents
}
