// Goes between a town's clock and UTC. An *instant* is in microseconds since 1970 in UTC, and isn't
// a Moment, since arithmetic on those is clamped at the ends of their range, which could hide a
// date that's missing. A *local minute* counts from the start of 1970 on the town's clock.

part of town

const micros_per_minute = 60_000_000

// Wide enough for any Moment that's been moved by any Duration.
type Instant = Int where -(1 << 61) <= it <= 1 << 61

fn Zone.minutes_from_utc(self) -> Int { 60 * Int(@hours_from_utc) }

inline fn Town.local_minute(self, moment: Moment) -> Int {
  moment.micros().floor_div(micros_per_minute) + @zone.minutes_from_utc()
}

// Returns the first local minute that begins at an instant or after it.
fn Town.first_minute_from(self, micros: Int) -> Int {
  micros.ceil_div(micros_per_minute) + @zone.minutes_from_utc()
}

// Returns the first day that could have a time at this local minute or later.
inline fn Town.first_day_reaching(self, minute: Int) -> Int {
  (minute - @reach.last).ceil_div(minutes_per_day)
}
