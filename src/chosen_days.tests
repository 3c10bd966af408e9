fn date(text: Str) -> Date { Date.parse(text) else panic("that's a date") }

test "each weekday has its own dates, from the calendar's start to its end" {
  weekday = each(Weekday.all)
  days = ChosenDays(weekdays: [weekday])
  first = date(each("0000-01-01", "1969-12-25", "2027-01-01", "9999-12-17")).day_number()
  for day in first..first + 15 {
    each_date = Date.from_day_number(day)
    expect days.has(each_date) == (each_date.weekday() == Int(weekday) + 1)
  }
}

test "2027 has 53 Fridays" {
  fridays = ChosenDays(weekdays: [:friday])
  expect date("2027-01-01").through(date("2027-12-31")).count(day => fridays.has(day)) == 53
}

test "the days are those that meet all that's given" (
  weekdays: List<Weekday>,
  first: i8?,
  last: i8?,
  except: List<i8>,
) {
  days = ChosenDays(
    weekdays,
    first.map(day => Date.from_day_number(day)),
    last.map(day => Date.from_day_number(day)),
    except.map(day => Date.from_day_number(day)),
  )

  var next: Int? = none
  for day in reverse -140..140 {
    is_chosen = weekdays.any(each => Int(each) + 1 == Date.from_day_number(day).weekday())
      and (first is none or first is some(bound) and bound <= day)
      and (last is none or last is some(bound) and day <= bound)
      and except.all(each => each != day)
    expect days.has(Date.from_day_number(day)) == is_chosen

    // Any later day that's chosen has been seen, since the loop starts a week past them all.
    if is_chosen { next = day }
    if day <= 130 { expect days.first_from(day) == next }
  }
}

test "order and repeats make no difference" {
  (a, b) = (date("2027-01-06"), date("2027-01-20"))
  expect ChosenDays(weekdays: [:thursday, :monday, :monday], except: [b, a, a, b])
    == ChosenDays(weekdays: [:monday, :thursday], except: [a, b])
}

test "days can be printed and saved" {
  days = ChosenDays([:friday], date("2027-01-01"), date("2027-03-31"), [date("2027-01-08")])
  expect "{days}" == "[friday] from 2027-01-01 to 2027-03-31 except [2027-01-08]"
  expect bytes.try_decode<ChosenDays>(bytes.encode(days)) == days
}
