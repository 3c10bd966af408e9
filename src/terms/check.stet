// The terms for the check of a reminder's days.

part of town

// Whether these are just the days without an alarm, among a reminder's from `first` up to `end`.
spec fn Town.is_check(
  self,
  found: ReminderCheck,
  reminder: Reminder,
  first: Int,
  end: Int,
) -> Bool {
  are_rising(found.missing) and are_rising(found.unpublished) and every date: Date {
    day = date.day_number()
    is_skipped =
      first <= day < end and reminder.has_day(day) and @minute(day, reminder.prayer) is none
    found.missing.has(date) == (is_skipped and not @has(day))
      and found.unpublished.has(date) == (is_skipped and @has(day))
  }
}

spec fn are_rising(dates: [Date]) -> Bool {
  every i in 1..dates.size { dates[i - 1].day_number() < dates[i].day_number() }
}
