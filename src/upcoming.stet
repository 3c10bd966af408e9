// Finds what comes next.

part of town

// One of a town's times, with its adjustment. `date` is the date of the schedule that it's in.
pub data Event { prayer: Prayer, date: Date, time: ClockTime, at: Moment }

pub data Countdown { event: Event, remaining: Duration }

// Returns the first time that's after `now`. It never skips a gap, so it fails if it comes to a
// missing date before it comes to such a time.
pub inline fn Town.next(self, now: Moment) -> Event fails Missing {
  claim if succeeds { @is_next(result, now.micros()) }
  claim if fails missing { @is_countdown_report(missing, now.micros()) }

  @next_in_stretch(now) else @search_next(now)
}

// Returns what `next` does, and how long there is to wait for it.
pub inline fn Town.countdown(self, now: Moment) -> Countdown fails Missing {
  claim if succeeds { @is_next(result.event, now.micros()) }
  claim if fails missing { @is_countdown_report(missing, now.micros()) }
  claim if succeeds {
    result.remaining > 0s and now + result.remaining == result.event.at
  }

  event = @next(now)
  Countdown { event, remaining: event.at - now }
}

fn Town.search_next(self, now: Moment) -> Event fails Missing {
  claim if succeeds { @is_next(result, now.micros()) }
  claim if fails missing { @is_countdown_report(missing, now.micros()) }

  present = @local_minute(now)
  start = present + 1
  var day = min(present.floor_div(minutes_per_day), @first_day_reaching(start))
  loop {
    invariant @is_open(day, now.micros()) and @is_over_before(day, now.micros())
    decreases start + 2 * minutes_per_day - day * minutes_per_day

    index = @index_of(day)
    if @times.first_from(index, i16(start - day * minutes_per_day)) is some((lane, minute)) {
      return @event(day, Prayer.all[lane], minute)
    }

    if start - day * minutes_per_day <= -minutes_per_day { panic("every stored day has a time") }
    day += 1
  }
}

// Returns the town's own date at a moment, whatever zone the phone is in.
pub fn Town.date_at(self, moment: Moment) -> Date fails Missing {
  spec today = @day_at(moment.micros())
  claim if succeeds { result.day_number() == today } else { DayNumber.of(today) is none }

  date_of(@local_minute(moment).floor_div(minutes_per_day))
}

inline fn Town.index_of(self, day: Int) -> Size {
  claim if succeeds { @calendar.position(day) == result }
  claim if fails missing { not @has(day) and reports(missing, day) }

  @calendar.position(day) else fail Missing.date(date_of(day))
}

inline fn Town.event(self, day: DayNumber, prayer: Prayer, minute: Minute) -> Event {
  Event {
    prayer,
    date: date_of(day),
    time: ClockTime { since_midnight: minute },
    at: Moment.from_seconds(60 * (day * minutes_per_day + minute - @zone.minutes_from_utc())),
  }
}
