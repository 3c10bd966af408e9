// Lemmas for a town's proofs.

part of town

// Laying an edition over a town is the same as adding the schedules that it was made from.
internal proof fn Town.is_updated_alike_by(self, edition: Edition, schedules: [Schedule]) {
  require edition.is_of(schedules)
  claim every town: Town {
    if town.has_settings_of(self) and town.holds_over(edition, self) {
      town.is_update(self, schedules)
    }
  }

  claim every town: Town {
    if town.is_update(self, schedules) { town.holds_over(edition, self) }
  }
}

// A town can take the adjustments of any other that has the same published times.
proof fn keeps_same_order(town: Town, other: Town) {
  require every day: Int { town.has_day_of(other, day) }
  claim town.stays_in_order_with(other.adjustments())
}

// If a reminder has no alarm before this one, this is its only one up to that moment.
proof fn comes_once(town: Town, alarm: Alarm, from: Int) {
  require town.is_due(alarm, from, alarm.at.micros() + 1)
  require town.is_quiet(alarm.reminder, from, alarm.at.micros())
  claim every other: Alarm {
    if town.is_due(other, from, alarm.at.micros() + 1) and other.reminder == alarm.reminder {
      other == alarm
    }
  }
}
