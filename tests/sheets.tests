import csv
import jadwal { Refused, Schedule, Timetable }
import ../src/test_basics { heading }
import ./helpers { january, usual_day }

const times = "04:09,04:19,05:38,06:08,12:00,15:26,18:14,19:29\n"

test "a town's rows needn't be together" {
  var timetable = Timetable()
  timetable.add_csv(
    "{heading}Jakarta,WIB,2027-01-02,{times}Ambon,WIT,2027-01-01,{times}JAKARTA,wib,2027-01-01,{times}"
  )
  expect timetable.town_names() == ["Jakarta", "Ambon"]
  expect timetable.town("Ambon").zone == :wit
  for day in 1..=2 {
    expect timetable.town("Jakarta").published(january(day)) == usual_day(day)
  }
}

test "an Indonesian spreadsheet's export is read" {
  var timetable = Timetable()
  timetable.add_csv(
    "\u{feff}No;Date;Town;Zone;Imsak;Subuh;Terbit;Duha;Zuhur;Asar;Magrib;Isya\r\n"
      + "1;2027-01-01; Jakarta ;WIB;;4.19;05.38; ;12.00;15.26;18.14;19.29.00\r\n;;;;;;;;;;;\r\n"
  )

  expect timetable.town("Jakarta").published(january(1))
    == Schedule { ..usual_day(1), imsak: none, dhuha: none }
}

test "a bad cell is reported with its line and column" {
  (good, bad, column) = each(
    ("18:14", "", "maghrib"),
    ("04:09", "04:09:30", "imsak"),
    ("WIB", "UTC", "zone"),
    ("01-02", "02-29", "date"),
    ("Jakarta", " ", "town"),
  )

  row = "Jakarta,WIB,2027-01-02,{times}".replace(good, bad)
  var timetable = Timetable()
  expect timetable.add_csv("{heading}Jakarta,WIB,2027-01-01,{times}{row}") fails csv.RecordError {
    line: 3,
    column: reported,
    ..,
  } and reported == column
}

test "a bad row's line counts the blank lines and line breaks in the heading" {
  text = "\n\"Iqamah\r\nsubuh\",{heading}10,Jakarta,UTC,2027-01-01,{times}"
  var timetable = Timetable()
  expect timetable.add_csv(text) fails csv.RecordError { line: 4, column: "zone", .. }
}

test "a misspelled heading doesn't lose a time silently" {
  var timetable = Timetable()
  expect timetable.add_csv(
    "{heading.replace("terbit", "terbti")}Jakarta,WIB,2027-01-01,{times}"
  ) fails csv.RecordError { column: "terbit", .. }
}

test "a lone row or an error page isn't taken for a sheet with no rows" {
  text = each("Jakarta,WIB,2027-01-01,{times}", "404: Not Found", "")
  var timetable = Timetable()
  expect timetable.add_csv(text) fails csv.RecordError { column: "town", line: 1, .. }
}

test "one refused town keeps the whole file out" {
  row = each(
    "Jakarta,WIT,2027-01-02,{times}",
    "Jakarta,WIB,2027-01-01,{times.replace("18:14", "18:15")}",
    "Jakarta,WIB,2027-01-02,{times.replace("19:29", "07:29")}",
  )

  var timetable = Timetable()
  expect timetable.add_csv(
    "{heading}Ambon,WIT,2027-01-01,{times}Jakarta,WIB,2027-01-01,{times}{row}"
  ) fails Refused { town: "Jakarta", .. }
  expect timetable.town_names().is_empty()
}

test "a quoted name may hold the separator" {
  var timetable = Timetable()
  timetable.add_csv("{heading}\"Bogor, Kota\",WIB,2027-01-01,{times}")
  expect timetable.town("Bogor, Kota").published(january(1)) == usual_day(1)
}

test "the commas in a note don't hide a sheet's semicolons" {
  note = "\"Tahun Baru\nLibur, kantor tutup\""
  row = "Jakarta,WIB,2027-01-01,{times}".replace(",", ";")
  var timetable = Timetable()
  timetable.add_csv("Hari, Tanggal;Ket;{heading.replace(",", ";")}Jumat, 1 Jan;{note};{row}")
  expect timetable.town("Jakarta").published(january(1)) == usual_day(1)
}

test "a time that has two columns is refused, and neither is chosen" {
  var timetable = Timetable()
  text = "duha,{heading}06:20,Jakarta,WIB,2027-01-01,{times}"
  expect timetable.add_csv(text) fails csv.ParseError { .. }
}

test "columns that are ignored may share a heading" {
  others = each("Ket,Ket,", "No,NO,", " , ,")
  var timetable = Timetable()
  timetable.add_csv("{others}{heading}1,2,Jakarta,WIB,2027-01-01,{times}")
  expect timetable.town("Jakarta").published(january(1)) == usual_day(1)
}

test "a sheet that's cut off partway through a row adds nothing" {
  row = "Jakarta,WIB,2027-01-02,{times}"
  for size in 1..row.size - 1 {
    var timetable = Timetable()
    expect timetable.add_csv("{heading}Jakarta,WIB,2027-01-01,{times}{row[..size]}") fails _
    expect timetable.town_names().is_empty()
  }
}
