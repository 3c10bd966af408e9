// Compares the scanner with lib/csv's reader, on sheets in many styles and with random damage.

import random
import ./test_basics { heading, pick }

data Style { separator: Text, ending: Text, quote: Text, colon: Text, seconds: Text, digits: Int }

fn Style.line(self, cells: [Text]) -> Text {
  cells.map(cell => "{@quote}{cell}{@quote}").join(@separator) + @ending
}

fn Style.time(self, minute: Int) -> Text {
  clock = "{(minute / 60 % 24).zero_pad(@digits)}{@colon}{(minute % 60).zero_pad(2)}{@seconds}"
  if minute >= 1440 { "{clock}+1" } else { clock }
}

fn random_sheet(edit rng: random.Rng) -> Text {
  style = Style {
    separator: pick(edit rng, [",", ",", ";", "\t", "|"]),
    ending: pick(edit rng, ["\n", "\r\n"]),
    quote: pick(edit rng, ["", "", "\""]),
    colon: pick(edit rng, [":", "."]),
    seconds: pick(edit rng, ["", "", ":00"]),
    digits: pick(edit rng, [2, 2, 1]),
  }

  var order = List.filled_by(11 + rng.below(2), column => column)
  if rng.below(2) == 0 { rng.shuffle(edit order) }
  headings =
    "town,Zone,date,imsak,subuh,terbit,duha,dzuhur,ashar,maghrib, isya,no".split(',').list()
  var text =
    pick(edit rng, ["", "\u{feff}"]) + style.line(order.map(column => "{headings[column]}"))

  for _ in 0..1 + rng.below(4) {
    town = pick(edit rng, ["Kota 1", "Kota 2", " KOTA 1", "Bénoa", "Kab. {"Ogan ".repeat(40)}"])
    (gaps, first) = (pick(edit rng, [0, 0, 1, 13]), pick(edit rng, [50, 240, 590]))
    var day = pick(edit rng, [-3, 20_810, 20_875, 21_240])
    for number in 0..rng.below(16) {
      day += pick(edit rng, [1, 1, 1, 1, 1, 1, 0, 30, -2])
      var cells: List<Text> = [town, "WIB", "{Date.from_day_number(day)}"]
      for lane in 0..8 {
        cells.push(
          if (gaps >> lane) & 1 == 1 {
            ""
          } else {
            style.time(first + 120 * lane + day.floor_mod(20))
          }
        )
      }

      cells.push("{number}")
      text.add(style.line(order.map(column => cells[column])))
    }

    text.add(pick(edit rng, ["", "", style.ending, style.line(order.map(_ => " "))]))
  }

  if rng.below(2) == 0 { text } else { text.trim_suffix(style.ending) }
}

fn plain_listings(text: Str) -> List<PackedListing>? {
  read_listings(text).map(each => PackedListing {
    name: each.name,
    zone: each.zone,
    edition: Edition(each.name, each.schedules),
  }) catch _ {
    none
  }
}

test "a sheet is scanned as it's read, and accepted or refused alike" (seed: u32) {
  var rng = random.new(seed)
  text = random_sheet(edit rng)
  expect scan_listings(text) == plain_listings(text)
}

test "a damaged sheet is never scanned as anything but what it's read as" (seed: u32) {
  var rng = random.new(seed)
  text = random_sheet(edit rng)
  for _ in 0..8 {
    var damaged = copy text.bytes
    at = rng.below(damaged.size)
    byte = pick(edit rng, "0123456789/:.,;-+\" \t\r\nT\u{b}".bytes)
    match rng.below(4) {
      0 => damaged.insert(at, byte)
      1 => damaged.remove(at)
      else => damaged[at] = byte
    }

    sheet = damaged.utf8() else continue
    if scan_listings(sheet) is some(listings) { expect listings == plain_listings(sheet) }
  }
}

test "no byte of a row that's read by a pattern goes unchecked" {
  set_time_limit(120s)
  (top, row) = each(
    (heading, "Kota 1,WIB,2027-02-DD,04:13,04:23,05:42,06:12,12:03,15:29,18:17,20:31\n"),
    (
      "no;subuh;isya;date;imsak;terbit;dhuha;dzuhur;ashar;maghrib;zone;town\r\n",
      "DD;4.23;20.31.00;2028-02-DD;; 5.42;;12.03;15.29;18.17;WIT;\"Kota 1\"\r\n",
    ),
  )

  // The blank lines at the end leave the margin that a pattern needs.
  text = "{top}{row.replace("DD", "01")}{row.replace("DD", "20")}{"\n".repeat(margin)}"
  expect scan_listings(text) is some(listings) and listings == plain_listings(text)
  for at in top.size + row.size..top.size + 2 * row.size {
    for byte in "0123456789/:.,;-\" \r\nT".bytes {
      var damaged = copy text.bytes
      damaged[at] = byte
      sheet = try damaged.utf8()

      // The scanner leaves a quoted separator or line break to the reader.
      is_quoted = text[..at].count("\"") % 2 == 1 and text[at] != '"'
      is_left = is_quoted and byte is ';' | '\r' | '\n'
      expect scan_listings(sheet) == if is_left { none } else { plain_listings(sheet) }
    }
  }
}

// A pattern that fitted no row would only make an import slower, which no other test would notice.
test "a pattern reads all of a town's ordinary rows, from one month into the next" {
  times = "04:13,04:23,05:42,06:12,12:03,15:29,18:17,19:31"
  first = "Ambon,WIT,2027-01-30,{times}\n"
  columns = try Columns.find(Heading.read(heading).names)
  var cells = List<Cell>(), scanned = Rows()
  expect split(first.trim_suffix("\n"), ',', edit cells)
  pattern = try Pattern.of(first, cells, columns, (try columns.read(cells)).row)

  rows = "Ambon,WIT,2027-01-31,{times}\nAmbon,WIT,2027-02-01,{times.replace("19:31", "23:59")}\n"
  expect pattern.read_rows("{rows}{"\n".repeat(margin)}", edit scanned) == rows.size
}

test "a row that fits a pattern is still refused if its time or date doesn't exist" {
  (good, bad) = each(("19:31", "24:00"), ("02-02", "02-29"), ("02-02", "02-00"), ("02-02", "13-02"))
  row = "Ambon,WIT,2027-02-02,04:13,04:23,05:42,06:12,12:03,15:29,18:17,19:31\n"
  text = "{heading}{row.replace("02-02", "02-01")}{row.replace(good, bad)}{"\n".repeat(margin)}"
  expect scan_listings(text) is none
  expect read_listings(text) fails csv.RecordError { line: 3, .. }
}
