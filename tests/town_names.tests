// Which names are one town, wherever a town is named.

import codec
import csv
import jadwal { Adjustments, Missing, Refused, Schedule, Timetable }
import random
import ../src/test_basics { heading }
import ./helpers { clock, january, usual_day, wib }
import ./spellings { as_imported, cell, invisibles, respelled, spaces }

fn row(town: Str, day: Int = 1, maghrib: Str = "18:14", zone: Str = "WIB") -> Text {
  "{town},{zone},{january(day)},04:09,04:19,05:38,06:08,12:00,15:26,{maghrib},19:29\n"
}

fn imported(rows: Str) -> Timetable {
  var timetable = Timetable()
  timetable.add_csv(heading + rows)
  timetable
}

test "a correction that was copied from a web page reaches its town" {
  var timetable = imported(row("Kota Bogor"))
  timetable.adjust("Kota Bogor", Adjustments { maghrib: 2 })
  name = each("Kota\u{a0}Bogor", "Kota  Bogor", "Kota \u{200b}Bogor")
  timetable.add_csv(heading + row(name, maghrib: "18:17"))
  expect timetable.town_names() == ["Kota Bogor"]

  town = timetable.town("Kota Bogor")
  expect town.published(january(1)).maghrib == clock("18:17")
  expect town.schedule(january(1)).maghrib == clock("18:19")
  countdown = town.countdown(wib(1, "18:00:00"))
  expect countdown.remaining == 19m and countdown.event.prayer == :maghrib
}

test "one sheet's rows make one town, however they space its name" {
  timetable = imported(
    row("Kota Bogor") + row("Kota  Bogor", 2) + row("\u{feff}KOTA \u{200b} Bo\u{ad}gor \u{200e}", 3)
  )

  expect timetable.town_names() == ["Kota Bogor"]
  expect timetable.town("Kota Bogor").dates() == [january(1), january(2), january(3)]
}

test "a sheet can't give a date two times by spacing a name in two ways" {
  text = heading + row("Kota Bogor") + row("Kota\u{202f}Bogor", maghrib: "18:17")
  var timetable = Timetable()
  expect timetable.add_csv(text) fails Refused { reason: :conflicting_days(date), .. }
    and date == january(1)
  expect timetable.town_names().is_empty()
}

test "any kind of space names the same town, but no space or a hyphen doesn't" {
  var timetable = imported(row("Kota Bogor"))
  expect timetable.add_csv(heading + row("Kota\u{a0}Bogor", zone: "WITA")) fails Refused {
    reason: :conflicting_zones,
    ..,
  }

  for name in ["KotaBogor", "Kota\u{200b}Bogor", "Kota-Bogor", "Bogor"] {
    expect timetable.town(name) fails :town(missing) and missing == name
  }

  timetable.remove("kota\tbogor")
  expect timetable.town_names().is_empty()
}

test "a schedule that's added under a long name with no-break spaces reaches its town" {
  name = "Kab. Kepulauan Siau Tagulandang Biaro"
  var timetable = imported(row(name))
  day = Schedule { ..timetable.town(name).published(january(1)), date: january(2) }
  timetable.add(name.replace(" ", "\u{a0}"), :wib, [day])
  expect timetable.town_names() == [name]
  expect timetable.town(name).dates() == [january(1), january(2)]
}

test "a name of invisible characters is refused as blank" {
  expect imported(row("\u{200e} \u{ad}")) fails csv.RecordError {
    line: 2,
    column: "town",
    message,
    ..,
  } and message == "can't be blank"
}

// The bytes in these two tests were written by a version that told the two spellings apart.
test "a town that was saved with a no-break space is found by an ordinary one" {
  (ending, maghrib) = each(
    ("000000000000000043574942213609c9", "18:14"),
    ("0000000000000200435749422a97c184", "18:16"),
  )

  saved = try codec.from_hex(
    "81b82fa1051b24df309ea9a6c8d7df83c93ae1a13df660e908f900030152017001d0029e0346049104eb0180"
      + "808080808080804b4b6f7461c2a0426f676f728209f7fcfaa103f461c090f8bb001953511953510148{ending}"
  )

  timetable = Timetable.from_bytes(saved)
  expect timetable.town_names() == ["Kota\u{a0}Bogor"]
  town = timetable.town("Kota Bogor")
  expect town.published(january(1)).maghrib == clock("18:14")
  expect town.schedule(january(1)).maghrib == clock(maghrib)
}

test "saved bytes that hold one town under two spellings are refused" {
  saved = try codec.from_hex(
    "81b82fa2051b24df309ea9a6c8d7df83c93ae1a13df660e908f900030152017001d0029e0346049104eb0180"
      + "808080808080804a4b6f746120426f676f728209f7fcfaa103f461c090f8bb00195351195351014800000000"
      + "000000004357494283c93ae1a13df660e908f900030152017001d0029e0349049104eb018080808080808080"
      + "4b4b6f7461c2a0426f676f728209f7fcfaa103f461c090f8bb00195351195351014800000000000000004357"
      + "4942a12a24b4"
  )

  expect Timetable.from_bytes(saved) fails :invalid_contents
}

// Each line is one town, and no two lines are.
const towns: List<List<Text>> = [
  ["Kota Bogor", "KOTA bogor"],
  ["KotaBogor"],
  ["Kota-Bogor"],
  ["Kota. Bogor"],
  ["Kota B ogor"],
  ["Kota B\u{43e}gor", "Kota B\u{41e}gor"],
  ["Kota Bóg\u{f3}r", "KOTA BO\u{301}GO\u{301}R"],
  ["Kota \u{ff22}ogor"],
  ["Kota Bogor\u{0}"],
  ["Bogor"],
  ["Kab. Ogan Komering Ulu Selatan", "kab. ogan komering ulu selatan"],
  ["Kab. Kepulauan Siau Tagulandang Biaro", "KAB. KEPULAUAN SIAU TAGULANDANG BIARO"],
  ["Kab. Kepulauan Siau TagulandangBiaro"],
]

fn spelling_of(town: Int, edit rng: random.Rng) -> Text {
  respelled(edit rng, towns[town][rng.below(towns[town].size)])
}

test "every day reaches its own town and no other, however they're spelled" (seed: u32) {
  var rng = random.new(seed)

  // Each day is for one town. They come one at a time, or in sheets of any size.
  owners = List.filled_by(24, _ => rng.below(towns.size))
  var timetable = Timetable(), first_names = Map<Int, Text>(), day = 0
  for group in owners.chunks([1, 3, 24][rng.below(3)]) {
    is_sheet = rng.below(4) > 0
    var rows = ""
    for town in group {
      name = spelling_of(town, edit rng)
      _ = first_names.get_or_insert(town, if is_sheet { as_imported(name) } else { name })
      if is_sheet {
        rows.add(row(cell(name), day))
      } else {
        timetable.add(name, :wib, [usual_day(day)])
      }

      day += 1
    }

    timetable.add_csv(heading + rows)
  }

  if rng.below(2) == 0 { timetable = Timetable.from_bytes(timetable.to_bytes()) }
  expect timetable.town_names() == first_names.values()
  for town in 0..towns.size {
    name = spelling_of(town, edit rng)
    if first_names.has(town) {
      days = List.filled_by(owners.size, each => each).filter(each => owners[each] == town)
      expect timetable.town(name).dates() == days.map(each => january(each))
    } else {
      expect timetable.town(name) fails :town(missing) and missing == name
    }
  }
}

test "each character of Unicode is left out, is a space or makes another town" {
  set_time_limit(120s)
  timetable = imported(row("Kota Bogor") + row("KotaBogor"))
  for code in u32(0)..=0x10_ffff {
    char = Char.of(code) else continue
    found: Str = timetable.town("Kota{char}Bogor").name catch :town(_) { "" }
    expect found
      == if invisibles.has(char) {
        "KotaBogor"
      } else if spaces.has(char) {
        "Kota Bogor"
      } else {
        ""
      }
  }
}

test "a row whose name has only spaces and invisible characters is refused" (seed: u32) {
  var rng = random.new(seed)
  rows = row("Bogor") + row(cell(respelled(edit rng, ["", " "][rng.below(2)])))
  expect imported(rows) fails csv.RecordError { line: 3, column: "town", .. }
}
