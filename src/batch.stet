// Gives an app as many alarms as its phone can hold.

part of town

pub data Batch {
  alarms: List<Alarm>,
  // What the alarms after those need, if that's why it stopped.
  missing: Missing?,
}

// Returns the soonest alarms after a moment, earliest first, and no more than `limit`. To get more,
// ask again with the last one's moment. Alarms that share a moment are never split, since that
// would lose the rest, so it stops before them if they don't all fit, or fails if they come first.
pub fn Town.batch(self, reminders: [Reminder], after: Moment, limit: Int) -> Batch
    fails LimitTooSmall {
  var alarms = List<Alarm>(), now = after
  while alarms.size < limit {
    decreases limit - alarms.size

    next = @next_alarms(reminders, now) catch missing { return Batch { alarms, missing } }
    now = next.first()?.at else break
    if next.size > limit - alarms.size {
      if alarms.is_empty() { fail LimitTooSmall { at: now, count: next.size } }
      break
    }

    alarms.append(next)
  }

  Batch { alarms, missing: none }
}
