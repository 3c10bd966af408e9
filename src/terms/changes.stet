// The terms for importing a town's times and adjusting them.

part of town

internal spec fn Town.stays_in_order_with(self, adjustments: Adjustments) -> Bool {
  order.is_kept(@calendar, @times.days, to_shifts(adjustments))
}

internal spec fn Town.differs_only_in_adjustments(self, other: Town) -> Bool {
  @name == other.name
    and @zone == other.zone
    and @calendar == other.calendar
    and @times.days == other.times.days
}

// Whether the town has these schedules, no other date and no adjustments.
internal spec fn Town.is_new(self, name: Str, zone: Zone, schedules: [Schedule]) -> Bool {
  @is_unadjusted(name, zone)
    and (every schedule in schedules { @publishes(schedule) })
    and every day: Int { @has(day) == edition.has_day(schedules, day) }
}

// Whether the town has these schedules, and is otherwise as it was.
internal spec fn Town.is_update(self, earlier: Town, schedules: [Schedule]) -> Bool {
  @has_settings_of(earlier) and @has_updated_times(earlier, schedules)
}

// The same, whatever its adjustments are.
internal spec fn Town.has_updated_times(self, earlier: Town, schedules: [Schedule]) -> Bool {
  (every schedule in schedules { @publishes(schedule) })
    and every day: Int { edition.has_day(schedules, day) or @has_day_of(earlier, day) }
}

internal spec fn Town.extends(self, earlier: Town) -> Bool {
  @has_settings_of(earlier) and every day: Int {
    if earlier.has(day) { @has(day) }
  }
}

internal spec fn Town.is_unadjusted(self, name: Str, zone: Zone) -> Bool {
  @name == name and @zone == zone and @adjustments() == Adjustments {}
}

internal spec fn Town.has_settings_of(self, other: Town) -> Bool {
  @name == other.name and @zone == other.zone and @adjustments() == other.adjustments()
}

// Whether both towns lack this day, or both have the same published times for it.
internal spec fn Town.has_day_of(self, other: Town, day: Int) -> Bool {
  @has(day) == other.has(day) and every prayer: Prayer {
    @published_minute(day, prayer) == other.published_minute(day, prayer)
  }
}

internal spec fn Town.holds(self, edition: Edition) -> Bool {
  every day: Int { @has_day_in(edition, day) }
}

internal spec fn Town.holds_over(self, edition: Edition, earlier: Town) -> Bool {
  every day: Int {
    if edition.has(day) { @has_day_in(edition, day) } else { @has_day_of(earlier, day) }
  }
}

spec fn Town.has_day_in(self, edition: Edition, day: Int) -> Bool {
  @has(day) == edition.has(day) and every prayer: Prayer {
    @published_minute(day, prayer) == edition.minute(day, prayer)
  }
}
