// Gives an app as many alarms as its phone can hold.

part of town

pub data Batch {
  alarms: List<Alarm>,
  // What the alarms after those need, if that's why it stopped.
  missing: Missing?,
}

// Returns the soonest alarms after a moment, earliest first, and no more than `limit`. To get more,
// ask again with the last one's moment. Alarms that share a moment are never split, since that
// would lose the rest, so it stops before them if they don't all fit, or fails if they come first.
pub fn Town.batch(self, reminders: [Reminder], after: Moment, limit: Int) -> Batch
    fails LimitTooSmall {
  claim if succeeds {
    result.alarms.size <= max(limit, 0)
      and @is_batch(result.alarms, reminders, after.micros())
      and @stops_rightly(result, reminders, after.micros(), limit)
  }

  // So short of its limit, it reports something exactly when the next alarms would.
  claim if succeeds and result.missing is none and result.alarms.size < limit {
    every missing: Missing {
      not @is_next_alarms_report(missing, reminders, end_of(result.alarms, after.micros()))
    }
  }

  claim if fails crowd {
    crowd.count > limit > 0
      and @come_next(crowd.count, crowd.at.micros(), reminders, after.micros())
  }

  var alarms = List<Alarm>(), now = after

  // A reminder's search can be long, so its answer is kept until that instant has passed.
  var quiet = @each_quiet_until(reminders, after)
  while alarms.size < limit {
    invariant alarms.size <= max(limit, 0) and now.micros() == end_of(alarms, after.micros())
    invariant now >= after and every alarm in alarms { alarm.at <= now }
    invariant @is_batch(alarms, reminders, after.micros())

    // What's kept of each reminder's search is never stale.
    invariant @are_quiet_until(quiet, reminders, now.micros() + 1)
    decreases limit - alarms.size

    next = @next_alarms_given(quiet, reminders, now) catch missing {
      return Batch { alarms, missing }
    }

    proof nothing_is_lacking(self, next, reminders, now.micros())
    now = next.first()?.at else break
    if next.size > limit - alarms.size {
      if alarms.is_empty() { fail LimitTooSmall { at: now, count: next.size } }
      break
    }

    prove every i in 0..quiet.size {
      (quiet[i] is some(end) and end <= now.micros())
        or @is_quiet_until(quiet[i], reminders[i], now.micros() + 1)
    } by {
      stays_quiet(
        self,
        quiet[i],
        reminders[i],
        end_of(alarms, after.micros()) + 1,
        now.micros() + 1,
      )
    }

    alarms.append(next)
    @search_again(edit quiet, reminders, now)
  }

  Batch { alarms, missing: none }
}

// Moves on each reminder that has just rung.
fn Town.search_again(self, edit quiet: [Int?], reminders: [Reminder], now: Moment) {
  proved require quiet.size == reminders.size and every i in 0..quiet.size {
    (quiet[i] is some(end) and end <= now.micros())
      or @is_quiet_until(quiet[i], reminders[i], now.micros() + 1)
  }

  claim @are_quiet_until(quiet, reminders, now.micros() + 1)

  for position, reminder in reminders {
    if quiet[position] is some(end) and end <= now.micros() {
      quiet[position] = @quiet_until(reminder, now)
    }
  }
}
