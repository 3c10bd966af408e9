import jadwal { Adjustments, Refused, Schedule, Town }
import ./helpers { clock, january, usual_day }

test "each time moves by its own adjustment, and the published ones stay" {
  var town = Town("Jakarta", :wib, [usual_day(1)])
  town.adjust(Adjustments {
    imsak: -40,
    subuh: 1,
    terbit: -2,
    dhuha: 45,
    dzuhur: 3,
    ashar: 4,
    maghrib: 5,
    isya: 6,
  })

  expect town.published(january(1)) == usual_day(1)
  expect town.schedule(january(1)) == Schedule {
    date: january(1),
    imsak: clock("03:29"),
    subuh: clock("04:20"),
    terbit: clock("05:36"),
    dhuha: clock("06:53"),
    dzuhur: clock("12:03"),
    ashar: clock("15:30"),
    maghrib: clock("18:19"),
    isya: clock("19:35"),
  }
}

test "new adjustments replace the old ones" {
  var town = Town("Jakarta", :wib, [usual_day(1)])
  town.adjust(Adjustments { subuh: 8, maghrib: 2 })
  town.adjust(Adjustments { maghrib: 2 })
  expect town.schedule(january(1)) == Schedule { ..usual_day(1), maghrib: clock("18:16") }
}

test "one date, packed or wide, is enough to refuse an adjustment" {
  (isya, most) = each(("18:57", 42), ("18:17", 2))
  days = [
    Schedule { ..usual_day(1), isya: clock("20:00") },
    Schedule { ..usual_day(2), isya: clock(isya) },
    Schedule { ..usual_day(3), isya: clock("20:00") },
  ]
  var town = Town("Jakarta", :wib, days)
  town.adjust(Adjustments { maghrib: most })
  expect town.adjust(Adjustments { subuh: 1, maghrib: most + 1 }) fails Refused {
    reason: :out_of_order(date, :isya),
    ..,
  } and date == january(2)

  expect town.adjustments() == Adjustments { maghrib: most }
}

test "a time that isn't published doesn't get in the way, but the one after it does" {
  var town = Town("Jakarta", :wib, [Schedule { ..usual_day(1), dhuha: none }])
  town.adjust(Adjustments { terbit: 381, dhuha: -900 })
  expect town.schedule(january(1)).dhuha is none
  expect town.adjust(Adjustments { terbit: 382 }) fails Refused {
    reason: :out_of_order(_, :dzuhur),
    ..,
  }
}

test "isya may cross midnight, but not the next imsak" {
  var town = Town("Jakarta", :wib, [usual_day(1), usual_day(2)])
  town.adjust(Adjustments { isya: 519 })
  expect town.schedule(january(1)).isya == clock("04:08+1")
  expect town.adjust(Adjustments { isya: 520 }) fails Refused {
    reason: :out_of_order(_, :imsak),
    ..,
  }
}
