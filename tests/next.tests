import jadwal { Adjustments, Event, Prayer, Schedule, Town, Zone }
import ./helpers { clock, january, usual_day, wib }

// It has New Year's Eve, the 1st with a later imsak, and the 3rd.
fn town_with_gap() -> Town {
  Town("Jakarta", :wib, [
    usual_day(0),
    Schedule { ..usual_day(1), imsak: clock("04:10") },
    usual_day(3),
  ])
}

test "a time is next until the instant that it comes" {
  maghrib = wib(1, "18:14:00")
  countdown = town_with_gap().countdown(maghrib - 1us)
  expect countdown.event
    == Event { prayer: :maghrib, date: january(1), time: clock("18:14"), at: maghrib }
  expect countdown.remaining == 1us
  expect town_with_gap().next(maghrib).prayer == :isya
}

test "after isya on New Year's Eve, the countdown is to the next day's own imsak" {
  countdown = town_with_gap().countdown(wib(0, "23:30:15"))
  expect countdown.event.date == january(1) and countdown.event.prayer == :imsak
  expect countdown.remaining == 4h + 39m + 45s
}

test "a missing date is reported, and never skipped" {
  (now, missing) = each(
    (wib(1, "19:29:00"), 2),
    (wib(2, "23:59:59"), 2),
    (wib(-1, "23:59:59"), -1),
    (wib(3, "20:00:00"), 4),
  )
  expect town_with_gap().next(now) fails :date(date) and date == january(missing)
}

test "the day after a gap works from its midnight" {
  expect town_with_gap().next(wib(3, "00:00:00")).at == wib(3, "04:09:00")
}

test "a town keeps its own zone's clock" {
  (zone, prayer, day) = each((Zone.wib, Prayer.ashar, 1), (:wita, :maghrib, 2), (:wit, :maghrib, 2))
  town = Town("Anywhere", zone, [usual_day(1)])
  expect town.next(wib(1, "15:00:00")).prayer == prayer
  expect town.date_at(wib(1, "23:00:00")) == january(day)
}

test "an isya that has crossed midnight is still next" {
  var town = town_with_gap()
  town.adjust(Adjustments { isya: 281 })
  event = town.next(wib(1, "00:05:00"))
  expect event
    == Event { prayer: :isya, date: january(0), time: clock("00:10+1"), at: wib(1, "00:10:00") }
  expect town.next(wib(2, "00:05:00")).date == january(1)

  // The 2nd is missing, and its isya might not have come yet.
  expect town.next(wib(3, "00:09:59")) fails :date(date) and date == january(2)
  expect town.next(wib(3, "00:10:00")).prayer == :imsak
}

test "an imsak that has crossed midnight doesn't come twice" {
  var town = town_with_gap()
  town.adjust(Adjustments { imsak: -260 })
  expect town.next(wib(0, "23:49:00")).at == wib(0, "23:50:00")
  expect town.next(wib(0, "23:50:00")).at == wib(1, "04:19:00")
}

test "a clock that's thousands of years out is reported" {
  now = Moment.from_seconds(each(-576_460_752_303, 576_460_752_303))
  expect town_with_gap().countdown(now) fails :outside_calendar
  expect town_with_gap().date_at(now) fails :outside_calendar
}

test "a stored time is next even if a later date, which is missing, could start before it" {
  late = Schedule { ..usual_day(1), isya: clock("23:55") }
  var town = Town("Jakarta", :wib, [late])
  town.adjust(Adjustments { imsak: -259 })
  expect town.schedule(january(1)).imsak == clock("23:50-1")
  expect town.next(wib(1, "23:00:00")).at == wib(1, "23:55:00")
}
