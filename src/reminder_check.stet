// Finds the days on which a reminder won't ring, so that an app can warn when it's set.

part of town

// Each list is earliest first, with no repeats.
pub data ReminderCheck {
  // The reminder's days that aren't in the timetable.
  missing: List<Date>,
  // Those that are stored, but don't publish its time.
  unpublished: List<Date>,
}

// Checks a reminder's days from `first` to `last`, both included. There are none if `last` is the
// earlier.
pub fn Town.check_reminder(self, reminder: Reminder, first: Date, last: Date) -> ReminderCheck {
  claim @is_check(result, reminder, first.day_number(), last.day_number() + 1)

  var missing = List<Date>(), unpublished = List<Date>()
  var next: Int = first.day_number()
  end = last.day_number() + 1
  while reminder.first_day_from(next) is some(day) and day < end {
    invariant first.day_number() <= next <= max(first.day_number(), end)
    invariant @is_check(ReminderCheck { missing, unpublished }, reminder, first.day_number(), next)
    decreases end - next

    next = day + 1
    if @calendar.position(day) is some(index) {
      if @times.minute_in(index, Int(reminder.prayer)) is none {
        unpublished.push(Date.from_day_number(day))
      }
    } else {
      missing.push(Date.from_day_number(day))
    }
  }

  ReminderCheck { missing, unpublished }
}
