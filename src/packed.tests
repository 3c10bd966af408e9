import random

// Jakarta's times on one day, all moved by the same number of minutes.
fn day_moved_by(minutes: i16) -> Day {
  var day: Day = [none; 8]
  for lane, minute in [i16(253), 263, 342, 372, 723, 929, 1097, 1171] {
    day[lane] = minute + minutes
  }

  day
}

fn expect_reads_back(days: [Day]) {
  packed = Days.pack(days)
  for index, day in days {
    for lane in 0..8 {
      expect packed.published(index, lane) == day[lane].map(minute => Int(minute))
    }
  }
}

test "the words, worked by hand" {
  var without_imsak = day_moved_by(1)
  without_imsak[0] = none
  packed = Days.pack([
    day_moved_by(5),
    day_moved_by(0),
    day_moved_by(200),
    without_imsak,
    day_moved_by(400),
  ])
  expect packed.earliest == [253, 263, 342, 372, 723, 929, 1097, 1171]
  expect packed.words
    == [0x8585_8585_8585_8585, 0x8080_8080_8080_8080, 0x7f, 0x8181_8181_8181_8100, 0x17f]
}

test "a lane holds 96 minutes, and one more makes the day wide" {
  lane = each(0..8)
  offset = each(i16(96), 97)
  var late = day_moved_by(0)
  late[lane] = day_moved_by(offset)[lane]
  expect Days.pack([day_moved_by(0), late]).wide.size == offset - 96
  expect_reads_back([day_moved_by(0), late])
}

test "one stray day, early or late, is the only one that takes extra space" {
  var days = List.filled_by(60, i => day_moved_by(i16(i)))
  days[30] = day_moved_by(each(i16(-200), 200))
  expect Days.pack(days).wide == [days[30]]
  expect_reads_back(days)
}

test "any days read back exactly" (days: List<Day>) { expect_reads_back(days) }

test "an adjustment is split between its lane and its origin" {
  adjusted = Adjusted(Days.pack([day_moved_by(0)]), [-2, 2, 0, 0, 0, 0, 31, 32])
  expect adjusted.amounts == 0x001f_0000_0000_021e
  expect adjusted.origins == [221, 263, 342, 372, 723, 929, 1097, 1203]
}

test "every adjustment is exact, on an empty lane, a full lane and a wide day" {
  days = [day_moved_by(0), day_moved_by(96), day_moved_by(300)]
  packed = Days.pack(days)
  for shift in -1439..=1439 {
    adjusted = Adjusted(packed, [shift; 8])
    for index, day in days {
      expect adjusted.minutes(index).map(minute => minute else 0)
        == day.map(minute => Int(minute else 0) + shift)
    }
  }
}

test "the packed search agrees with a scan at every minute" {
  var partial = day_moved_by(40)
  (partial[0], partial[3]) = (none, none)
  days = [day_moved_by(0), day_moved_by(96), day_moved_by(300), partial]
  adjusted = Adjusted(Days.pack(days), [-40, -1, 0, 1, 2, 31, 32, 400])
  index = each(0..4)
  minutes = adjusted.minutes(index)
  for start in -10..2000 {
    expected = minutes.find_where(time => time is some(minute) and minute >= start)
    expect adjusted.first_from(index, i16(start)).map(found => Int(found.0)) == expected
  }
}

test "rows pack as their days do, and unpack again" (seed: u32) {
  var rng = random.new(seed)
  (spread, gaps) = ([1, 97, 98, 300][rng.below(4)], rng.below(256))
  first = [0, 2880 - spread - 70][rng.below(2)]
  rows = List.filled_by(rng.below(12), _ => {
    var row: Row = [unpublished; 8]
    for lane in 0..8 {
      if (gaps >> lane) & 1 == 1 and rng.below(4) > 0 { continue }
      row[lane] = i16(first + 10 * lane + [0, spread - 1, rng.below(spread)][rng.below(3)])
    }

    row
  })

  days = rows.map(row => to_day(row))
  expect Days.pack_rows(rows) == Days.pack(days)
  expect Days.pack(days).rows() == rows
}

test "ordinary days are loaded without std/bytes, even if a lane is full" {
  days = Days.pack([day_moved_by(0), day_moved_by(96)])
  var saved = List<u8>()
  days.write(edit saved)
  var reader = wire.Reader { rest: saved }
  expect read_without_wide_days(edit reader) is some((loaded, _)) and loaded == days
}
