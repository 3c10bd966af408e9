// Gives an app as many alarms as its phone can hold.

part of town

pub data Batch {
  alarms: List<Alarm>,
  // What the alarms after those need, if that's why it stopped.
  missing: Missing?,
}

// Returns the soonest alarms after a moment, earliest first, and no more than `limit`. To get more,
// ask again with the last one's moment. Alarms that share a moment are never split, since that
// would lose the rest, so it stops before them if they don't all fit, or fails if they come first.
pub fn Town.batch(self, reminders: [Reminder], after: Moment, limit: Int) -> Batch
    fails LimitTooSmall {
  var alarms = List<Alarm>(), now = after

  // A reminder's search can be long, so its answer is kept until that instant has passed.
  var quiet = reminders.map(reminder => @quiet_until(reminder, after.micros() + 1))
  while alarms.size < limit {
    decreases limit - alarms.size

    next = @next_alarms_given(quiet, reminders, now) catch missing {
      return Batch { alarms, missing }
    }

    now = next.first()?.at else break
    if next.size > limit - alarms.size {
      if alarms.is_empty() { fail LimitTooSmall { at: now, count: next.size } }
      break
    }

    alarms.append(next)
    @search_again(edit quiet, reminders, now)
  }

  Batch { alarms, missing: none }
}

// Returns what `next_alarms` does, given the instant that each reminder is quiet until.
fn Town.next_alarms_given(self, quiet: [Int?], reminders: [Reminder], now: Moment) -> List<Alarm>
    fails Missing {
  soonest = quiet.filter_map(end => end).min() else return []
  var alarms = List<Alarm>()
  for position, reminder in reminders {
    // Where dates overlap, a reminder can need a missing one a little before its stored alarm.
    if quiet[position] is some(end) and end - @reach.overlap() * micros_per_minute <= soonest {
      alarms.append(@alarms_between([reminder], now.micros() + 1, soonest + 1))
    }
  }

  alarms
}

// Moves on each reminder that has just rung.
fn Town.search_again(self, edit quiet: [Int?], reminders: [Reminder], now: Moment) {
  for position, reminder in reminders {
    if quiet[position] is some(end) and end <= now.micros() {
      quiet[position] = @quiet_until(reminder, now.micros() + 1)
    }
  }
}
