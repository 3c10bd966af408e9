// Compares the reader and writer in saving.stet with std/bytes, which defines the format.

import random
import time { Date }
import ./schedule { ClockTime }

// Its towns' numbers take each of the widths that the format has, and some have gaps or wide days.
fn random_timetable(edit rng: random.Rng) -> Timetable {
  var timetable = Timetable()
  for number in 0..[1, 2, 30][rng.below(3)] {
    name = "Kota {"é".repeat([0, 10, 200][rng.below(3)])}{number}"
    first = [-700_000, -2, 0, 23, 250, 20_819, 2_000_000][rng.below(7)]
    step = [1, 1, 2][rng.below(3)]
    (apart, spread) = [(10, 5), (170, 60), (170, 120), (380, 60)][rng.below(4)]
    days = List.filled_by([0, 1, 3, 24, 260][rng.below(5)], day => {
      times = List.filled_by(8, lane => apart * lane + rng.below(spread))
      day_with(first + step * day, times, number % 2 == 0)
    })

    shift = [0, 2, -2, 127, 200, -200, 300][rng.below(7)]
    _ = {
      timetable.add(name, Zone.all[rng.below(3)], days)
      timetable.adjust(name, Adjustments { imsak: min(shift, 0), isya: max(shift, 0) })
    } catch _ {}  // A town that's out of order is left out.
  }

  timetable
}

fn day_with(day: Int, minutes: [Int], has_imsak: Bool) -> Schedule {
  times = minutes.map(since_midnight => ClockTime { since_midnight })
  Schedule {
    date: Date.from_day_number(day),
    imsak: if has_imsak { times[0] } else { none },
    subuh: times[1],
    terbit: times[2],
    dhuha: times[3],
    dzuhur: times[4],
    ashar: times[5],
    maghrib: times[6],
    isya: times[7],
  }
}

test "a timetable is written and read as std/bytes would" (seed: u32) {
  var rng = random.new(seed)
  timetable = random_timetable(edit rng)
  saved = timetable.to_bytes()
  body = saved[..saved.size - 4]
  expect bytes.encode(try bytes.try_decode<SavedTimetable>(body)) == body
  expect decode(saved) == timetable
  expect timetable.town_names().is_empty() or read_as_written(saved) == timetable
}

test "the quick reader accepts no changed byte that std/bytes refuses, or reads otherwise" {
  var timetable = Timetable()
  minutes = [253, 263, 342, 372, 723, 929, 1097, 1171]
  timetable.add("A", :wib, [day_with(255, minutes, true), day_with(256, minutes, false)])
  timetable.add("B", :wit, [day_with(23, minutes, true)])
  timetable.adjust("A", Adjustments { imsak: each(-2, -200), isya: each(3, 300) })

  saved = timetable.to_bytes()
  for at in 0..saved.size - 4 {
    for value in 0..256 {
      var forged = copy saved[..saved.size - 4]
      forged[at] = u8(value)
      forged.put_le32(crc.crc32(0, forged))
      if read_as_written(forged) is some(quick) { expect quick == decode(forged) }
    }
  }
}
