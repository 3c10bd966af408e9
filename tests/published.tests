import jadwal { Refused, Schedule, Town }
import ./helpers { clock, january, usual_day }

test "days come back as published, whatever order they were given in" {
  days = [
    Schedule { ..usual_day(9), imsak: none, dhuha: none },
    usual_day(1),
    Schedule { ..usual_day(2), isya: clock("00:10+1") },
    Schedule { ..usual_day(0), ashar: clock("15:25") },
  ]

  town = Town("Jakarta", :wib, days)
  for day in days { expect town.published(day.date) == day }
}

test "a date before, between or after the published ones is reported" {
  town = Town("Jakarta", :wib, [usual_day(1), usual_day(3)])
  date = january(each(0, 2, 4, 366))
  expect town.published(date) fails :date(missing) and missing == date
  expect Town("Jakarta", :wib, []).published(date) fails :date(_)
}

test "published times that are out of order or tied are refused" {
  day = Schedule { ..usual_day(1), ashar: clock(each("03:26", "12:00")) }
  expect Town("Jakarta", :wib, [day]) fails Refused { reason: :out_of_order(_, :ashar), .. }
}

test "an isya after the next day's imsak is refused" {
  late = Schedule { ..usual_day(1), isya: clock("04:09+1") }
  expect Town("Jakarta", :wib, [late, usual_day(2)]) fails refusal
    and "{refusal}" == "Jakarta: imsak on 2027-01-02 wouldn't be after the time before it"
}

test "a published time has to be on its date or the next" {
  early = Schedule { ..usual_day(1), imsak: clock("23:59-1") }
  late = Schedule { ..usual_day(1), isya: clock("00:00+2") }
  expect Town("Jakarta", :wib, [early]) fails Refused { reason: :out_of_range(_, :imsak), .. }
  expect Town("Jakarta", :wib, [late]) fails Refused { reason: :out_of_range(_, :isya), .. }
}

test "a date may be repeated, but only with the same times" {
  day = usual_day(1)
  expect Town("Jakarta", :wib, [day, usual_day(2), day]).published(day.date) == day
  expect Town("Jakarta", :wib, [day, usual_day(2), Schedule { ..day, dhuha: none }]) fails Refused {
    reason: :conflicting_days(_),
    ..,
  }
}
