import codec
import crc
import jadwal { Adjustments, Prayer, Schedule, Timetable }
import ./helpers { clock, january, usual_day, wib }
import ./plain { PlainTown }

// The first version's bytes, below, hold these times, so they can't follow `usual_day`.
fn saved_day(day: Int) -> Schedule {
  Schedule {
    date: january(day),
    imsak: clock("04:13"),
    subuh: clock("04:23"),
    terbit: clock("05:42"),
    dhuha: clock("06:12"),
    dzuhur: clock("12:03"),
    ashar: clock("15:29"),
    maghrib: clock("18:17"),
    isya: clock("19:31"),
  }
}

// It has a gap, an unpublished time, a wide day, an adjustment across midnight and an empty town.
fn sample() -> Timetable {
  var timetable = Timetable()
  timetable.add("Kota A", :wib, sample_days())
  timetable.add("Kota B", :wit, [])
  timetable.adjust("Kota A", Adjustments { terbit: -2, isya: 15 })
  timetable
}

fn sample_days() -> List<Schedule> {
  [
    saved_day(1),
    Schedule { ..saved_day(2), isya: clock("23:55") },
    Schedule { ..saved_day(9), imsak: none },
  ]
}

fn expect_is_sample(timetable: Timetable) {
  expect timetable.town_names() == ["Kota A", "Kota B"] and timetable.town("Kota B").zone == :wit
  town = timetable.town("kota a")
  expect town.dates().map(date => town.published(date)) == sample_days()
  expect town.schedule(january(9)).terbit == clock("05:40")
  expect town.next(wib(3, "00:05:00")).at == wib(3, "00:10:00")
}

test "a saved timetable reads back" { expect_is_sample(Timetable.from_bytes(sample().to_bytes())) }

test "the first version's bytes still open, and are still what's written" {
  unusual = try codec.from_hex(
    "81b82fa2051b24df309ea9a6c8d7df83c93ae1a13df6616818fd19070119560119740119d30219a103194904"
      + "199b05e908fd00070156017401d302a10349049304eb0380808080808080807f000000000000000080808080"
      + "808080464b6f746120418209f7fcfaa203f461c090f8bb0019535119545102195b51195b5103ec080000fe00"
      + "0000000f4357494283c93ae1a13df66048000000000000000040464b6f746120428209f7fcfa600048000000"
      + "000000000043574954f218c668"
  )
  expect_is_sample(Timetable.from_bytes(unusual))
  expect sample().to_bytes() == unusual

  ordinary = try codec.from_hex(
    "81b82fa1051b24df309ea9a6c8d7df83c93ae1a13df660e908fd00070156017401d302a10349049304eb0280"
      + "80808080808080808080808080808145416d626f6e8209f7fcfaa103f461c090f8bb0019535119545102ec08"
      + "0000fe000000000043574954a5a48fcc"
  )
  timetable = Timetable.from_bytes(ordinary)
  expect timetable.town("Ambon").schedule(january(2))
    == Schedule { ..saved_day(2), terbit: clock("05:40"), isya: clock("19:32") }
  expect timetable.to_bytes() == ordinary
}

test "any flipped bit or missing end is reported" {
  saved = sample().to_bytes()
  for at in 0..saved.size {
    expect Timetable.from_bytes(saved[..at]) fails _
    for bit in 0..8 {
      var damaged = copy saved
      damaged[at] ^= u8(1) << bit
      expect Timetable.from_bytes(damaged) fails :wrong_checksum
    }
  }
}

test "changed bytes with a right checksum are refused, or still keep the rules" {
  saved = sample().to_bytes()
  for at in 0..saved.size - 4 {
    for value in 0..256 {
      var forged = copy saved[..saved.size - 4]
      forged[at] = u8(value)
      forged.put_le32(crc.crc32(0, forged))
      timetable = Timetable.from_bytes(forged) catch :invalid_contents { continue }
      expect timetable.town_names().size == 2
      for name in timetable.town_names() {
        town = timetable.town(name)
        days = town.dates().map(date => town.published(date))
        plain = PlainTown(days, 1h * Int(town.zone.hours_from_utc), town.adjustments())
        expect plain.is_ordered() and PlainTown(days, 0s, Adjustments {}).is_ordered()
        for event in plain.events {
          expect town.schedule(event.date).get(event.prayer) == event.time
        }
      }
    }
  }
}

test "each ordinary day adds eight bytes" {
  sizes = [365, 730].map(days => {
    var timetable = Timetable()
    timetable.add("Jakarta", :wib, List.filled_by(days, day => usual_day(day)))
    timetable.to_bytes().size
  })

  expect sizes[1] - sizes[0] == 8 * 365
  expect sizes[0] <= 8 * 365 + 120
}
