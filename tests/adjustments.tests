import jadwal { Adjustments, Refused, Schedule, Town }
import ./helpers { clock, january, ordinary_day }

test "each time moves by its own adjustment, and the published ones stay" {
  var town = Town("Jakarta", :wib, [ordinary_day(1)])
  town.adjust(Adjustments {
    imsak: -40,
    subuh: 1,
    terbit: -2,
    dhuha: 45,
    dzuhur: 3,
    ashar: 4,
    maghrib: 5,
    isya: 6,
  })

  expect town.published(january(1)) == ordinary_day(1)
  expect town.schedule(january(1)) == Schedule {
    date: january(1),
    imsak: clock("03:33"),
    subuh: clock("04:24"),
    terbit: clock("05:40"),
    dhuha: clock("06:57"),
    dzuhur: clock("12:06"),
    ashar: clock("15:33"),
    maghrib: clock("18:22"),
    isya: clock("19:37"),
  }
}

test "new adjustments replace the old ones" {
  var town = Town("Jakarta", :wib, [ordinary_day(1)])
  town.adjust(Adjustments { subuh: 8, maghrib: 2 })
  town.adjust(Adjustments { maghrib: 2 })
  expect town.schedule(january(1)) == Schedule { ..ordinary_day(1), maghrib: clock("18:19") }
}

test "one date, packed or wide, is enough to refuse an adjustment" {
  (isya, most) = each(("19:00", 42), ("18:20", 2))
  days = [
    Schedule { ..ordinary_day(1), isya: clock("20:00") },
    Schedule { ..ordinary_day(2), isya: clock(isya) },
    Schedule { ..ordinary_day(3), isya: clock("20:00") },
  ]
  var town = Town("Jakarta", :wib, days)
  town.adjust(Adjustments { maghrib: most })
  expect town.adjust(Adjustments { subuh: 1, maghrib: most + 1 }) fails Refused {
    reason: :out_of_order(date, :isya),
    ..,
  } and date == january(2)

  expect town.adjustments() == Adjustments { maghrib: most }
}

test "a time that isn't published doesn't get in the way, but the one after it does" {
  var town = Town("Jakarta", :wib, [Schedule { ..ordinary_day(1), dhuha: none }])
  town.adjust(Adjustments { terbit: 380, dhuha: -900 })
  expect town.schedule(january(1)).dhuha is none
  expect town.adjust(Adjustments { terbit: 381 }) fails Refused {
    reason: :out_of_order(_, :dzuhur),
    ..,
  }
}

test "isya may cross midnight, but not the next imsak" {
  var town = Town("Jakarta", :wib, [ordinary_day(1), ordinary_day(2)])
  town.adjust(Adjustments { isya: 521 })
  expect town.schedule(january(1)).isya == clock("04:12+1")
  expect town.adjust(Adjustments { isya: 522 }) fails Refused {
    reason: :out_of_order(_, :imsak),
    ..,
  }
}
