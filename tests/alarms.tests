import jadwal { Adjustments, Reminder, Schedule, Town }
import ./helpers { clock, january, usual_day, wib }

// The second has no imsak, and a later subuh.
fn three_days() -> Town {
  second = Schedule { ..usual_day(2), imsak: none, subuh: clock("04:20") }
  Town("Jakarta", :wib, [usual_day(1), second, usual_day(3)])
}

test "a reminder in the evening uses the next day's time" {
  [alarm] = three_days().next_alarms([Reminder { prayer: :subuh, before: 6h }], wib(1, "12:00:00"))
    else panic("there's one alarm")
  expect alarm.at == wib(1, "22:20:00") and alarm.event.date == january(2)
}

test "a reminder after midnight uses the last day's time" {
  alarms = three_days()
    .alarms([Reminder { prayer: :isya, before: -5h }], wib(4, "00:00:00"), wib(4, "03:00:00"))
  expect alarms.map(alarm => (alarm.at, alarm.event.date)) == [(wib(4, "00:29:00"), january(3))]
}

test "a reminder follows an adjustment across midnight" {
  var town = three_days()
  town.adjust(Adjustments { isya: 281 })
  alarms = town.next_alarms([Reminder { prayer: :isya, before: 90s }], wib(2, "00:01:00"))
  expect alarms.map(alarm => alarm.at) == [wib(2, "00:08:30")]
}

test "an alarm on the edge between two windows is in the second" {
  reminders = [Reminder { prayer: :maghrib }]
  edge = wib(3, "18:14:00")
  expect three_days().alarms(reminders, wib(3, "00:00:00"), edge).size == 0
  expect three_days().alarms(reminders, edge, wib(4, "00:00:00")).size == 1
  expect three_days().alarms(reminders, edge + 1us, edge - 1us).size == 0
}

test "reminders at the same moment come together, in the order given" {
  reminders = [Reminder { prayer: :subuh, before: 10m }, Reminder { prayer: :imsak }]
  expect three_days().next_alarms(reminders, wib(1, "00:00:00")).map(alarm => alarm.reminder)
    == reminders
}

test "a day with no imsak has no alarm for it" {
  alarms = three_days().next_alarms([Reminder { prayer: :imsak }], wib(1, "04:09:00"))
  expect alarms.map(alarm => alarm.at) == [wib(3, "04:09:00")]
}

test "the last day's alarms all come, and then the missing date is reported" {
  reminders = [Reminder { prayer: :subuh }, Reminder { prayer: :isya }]
  isya = wib(3, "19:29:00")
  expect three_days().next_alarms(reminders, wib(3, "12:00:00")).map(alarm => alarm.at) == [isya]
  expect three_days().next_alarms(reminders, isya) fails :date(date) and date == january(4)
  expect three_days().alarms(reminders, isya, isya + 24h) fails :date(date) and date == january(4)
}

test "no reminders make no alarms, and an absurd one is reported" {
  now = wib(1, "12:00:00")
  expect three_days().next_alarms([], now).is_empty()
  absurd = [
    Reminder {
      prayer: :isya,
      before: Duration.from_seconds(each(Int.min_value(), Int.max_value())),
    },
  ]
  expect three_days().next_alarms(absurd, now) fails :outside_calendar
  expect three_days().alarms(absurd, now, now + 24h) fails :outside_calendar
}

test "an alarm that would be after the last Moment is reported, and not moved" {
  now = Moment.from_seconds(576_460_752_303)
  reminders = [Reminder { prayer: :isya, before: wib(1, "12:00:00") - now }]
  expect three_days().next_alarms(reminders, now) fails :outside_calendar
}

test "a reminder that's listed twice gets an alarm for each, with or without a gap" {
  town = Town("Jakarta", :wib, [usual_day(1), usual_day(2), usual_day(each(3, 9))])
  (isya, subuh) = (Reminder { prayer: :isya }, Reminder { prayer: :subuh })
  alarms = town.next_alarms([isya, subuh, isya], wib(1, "12:00:00"))
  expect alarms.map(alarm => (alarm.reminder, alarm.at)) == [(isya, wib(1, "19:29:00")); 2]
}
