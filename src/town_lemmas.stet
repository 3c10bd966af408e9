// Lemmas for a town's proofs.

part of town

// Laying an edition over a town is the same as adding the schedules that it was made from.
internal proof fn Town.is_updated_alike_by(self, edition: Edition, schedules: [Schedule]) {
  require edition.is_of(schedules)
  claim every town: Town {
    if town.holds_over(edition, self) { town.has_updated_times(self, schedules) }
  }

  claim every town: Town {
    if town.has_updated_times(self, schedules) { town.holds_over(edition, self) }
  }
}

// A town can take the adjustments of any other that has the same published times.
proof fn keeps_same_order(town: Town, other: Town) {
  require every day: Int { town.has_day_of(other, day) }
  claim town.stays_in_order_with(other.adjustments())
}

// If a reminder has no alarm before this one, this is its only one up to that moment.
proof fn comes_once(town: Town, alarm: Alarm, from: Int) {
  require town.is_due(alarm, from, alarm.at.micros() + 1)
  require town.is_quiet(alarm.reminder, from, alarm.at.micros())
  claim every other: Alarm {
    if town.is_due(other, from, alarm.at.micros() + 1) and other.reminder == alarm.reminder {
      other == alarm
    }
  }
}

// If nothing rings before a window's last instant, all of its alarms are at that instant.
proof fn share_a_moment(town: Town, alarms: [Alarm], reminders: [Reminder], from: Int, last: Int) {
  require town.are_alarms(alarms, reminders, from, last + 1), town.are_quiet(reminders, from, last)
  claim every i in 0..alarms.size { alarms[i].at.micros() == last } by {
    // An alarm that's in the list is due, for a reminder that was quiet until then.
    prove alarms.count_of(alarms[i]) > 0
    prove town.is_due(alarms[i], from, last + 1) and reminders.has(alarms[i].reminder)
  }
}

// What's known of a reminder still holds later on, up to the instant that it's quiet until.
proof fn stays_quiet(town: Town, end: Int?, reminder: Reminder, from: Int, later: Int) {
  require town.is_quiet_until(end, reminder, from)
  require from <= later, town.has_dates_for(reminder, from, later)
  claim (end is some(until) and until < later) or town.is_quiet_until(end, reminder, later)
}

// If the next alarms can be given, there's nothing missing to report in their place.
proof fn nothing_is_lacking(town: Town, next: [Alarm], reminders: [Reminder], now: Int) {
  require town.are_next_alarms(next, reminders, now)
  claim every missing: Missing { not town.is_next_alarms_report(missing, reminders, now) }

  first = next.first() else return
  prove next.count_of(first) > 0

  // That alarm's reminder wakes for it, so the window that's reported on ends no later.
  prove reminders.has(first.reminder) and town.wakes_at(first.reminder, first.at.micros())
  prove every soonest: Int {
    if town.is_first_waking(soonest, reminders, now + 1) { soonest <= first.at.micros() }
  }
}

// Lists with the same reminders wake at the same instant, and so need the same date soonest.
pub proof fn need_one_date(town: Town, reminders: [Reminder], reordered: [Reminder], now: Int) {
  require every reminder in reminders { reordered.has(reminder) }
  require every reminder in reordered { reminders.has(reminder) }
  claim every one: Missing {
    every other: Missing {
      if town.is_next_alarms_report(one, reminders, now)
          and town.is_next_alarms_report(other, reordered, now) {
        one == other
      }
    }
  }

  prove every waking: Int {
    every other: Int {
      if town.is_first_waking(waking, reminders, now + 1)
          and town.is_first_waking(other, reordered, now + 1) {
        waking == other
      }
    }
  }
}
