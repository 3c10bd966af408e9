// The terms for a batch of alarms.

part of town

// The moment that an app asks again with, once it has been given these alarms.
spec fn end_of(alarms: [Alarm], after: Int) -> Int {
  if alarms.last() is some(last) { last.at.micros() } else { after }
}

// Whether these are all the alarms from just after `after` up to the moment of the last of them.
spec fn Town.is_batch(self, alarms: [Alarm], reminders: [Reminder], after: Int) -> Bool {
  @are_alarms(alarms, reminders, after + 1, end_of(alarms, after) + 1)
}

// Whether a batch is full and reports nothing, or else the next alarms need what it reports, or
// there are none, or there are too many to add to those that it has.
spec fn Town.stops_rightly(
  self,
  batch: Batch,
  reminders: [Reminder],
  after: Int,
  limit: Int,
) -> Bool {
  (end, room) = (end_of(batch.alarms, after), limit - batch.alarms.size)
  if room <= 0 { return batch.missing is none }
  if batch.missing is some(missing) { return @is_next_alarms_report(missing, reminders, end) }
  (every reminder in reminders { @is_finished(reminder, end + 1) })
    or (not batch.alarms.is_empty()
      and any next: List<Alarm> { next.size > room and @are_next_alarms(next, reminders, end) })
}

// Whether there are this many next alarms, and they're at this instant.
spec fn Town.come_next(self, count: Int, at: Int, reminders: [Reminder], now: Int) -> Bool {
  any next: List<Alarm> {
    @are_next_alarms(next, reminders, now)
      and next.size == count
      and next.first() is some(first)
      and first.at.micros() == at
  }
}
