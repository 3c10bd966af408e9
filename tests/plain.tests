// A plain version of a town, written from the spec. It keeps whole schedules and scans them, and
// calls none of the package's functions.

import jadwal { Adjustments, Alarm, ClockTime, Event, Prayer, Reminder, Schedule, Weekday }
import time { Date }

pub data PlainTown { dates: List<Date>, events: List<Event>, offset: Duration }

// The schedules have to be in order of date.
pub fn PlainTown.new(schedules: [Schedule], offset: Duration, moves: Adjustments) -> PlainTown {
  var events = List<Event>()
  for day in schedules {
    rows: [(Prayer, ClockTime?, Int); 8] = [
      (:imsak, day.imsak, moves.imsak),
      (:subuh, day.subuh, moves.subuh),
      (:terbit, day.terbit, moves.terbit),
      (:dhuha, day.dhuha, moves.dhuha),
      (:dzuhur, day.dzuhur, moves.dzuhur),
      (:ashar, day.ashar, moves.ashar),
      (:maghrib, day.maghrib, moves.maghrib),
      (:isya, day.isya, moves.isya),
    ]

    for (prayer, published, move) in rows {
      clock = published else continue
      since_midnight = clock.since_midnight + move
      at = day.date.start_of_day() + 1m * since_midnight - offset
      events.push(Event { prayer, date: day.date, time: ClockTime { since_midnight }, at })
    }
  }

  PlainTown { dates: schedules.map(day => day.date), events, offset }
}

pub fn PlainTown.is_ordered(self) -> Bool {
  every i in 1..@events.size { @events[i - 1].at < @events[i].at }
}

pub fn PlainTown.first_misplaced(self) -> Event? {
  for i in 1..@events.size {
    if @events[i].at <= @events[i - 1].at { return @events[i] }
  }

  none
}

pub fn PlainTown.next(self, now: Moment) -> Event? { @events.first_where(event => event.at > now) }

// Every alarm in the timetable, earliest first.
pub fn PlainTown.alarms(self, reminders: [Reminder]) -> List<Alarm> {
  var alarms = List<Alarm>()
  for reminder in reminders {
    for event in @events.filter(each => each.prayer == reminder.prayer) {
      alarms.push(Alarm { at: event.at - reminder.before, reminder, event })
    }
  }

  alarms.sorted_by(alarm => alarm.at)
}

// The missing dates that could have a time from `first` to `last`. A date's times could be on any
// minute of that date, or as far outside it as any known time is outside its own.
pub fn PlainTown.missing_between(self, first: Moment, last: Moment) -> List<Date> {
  minutes = @events.map(event => Int(event.time.since_midnight)) + [0, 1439]
  time.date(first - 96h).through(time.date(last + 96h)).filter(date => {
    midnight = date.start_of_day() - @offset
    not @dates.has(date)
      and first.round_up(1m) <= last
      and minutes.any(minute => midnight + 1m * minute >= first)
      and minutes.any(minute => midnight + 1m * minute <= last)
  })
}

// The first moment at which a missing date could have a time.
pub fn PlainTown.start_of(self, date: Date) -> Moment {
  earliest = @events.map(event => Int(event.time.since_midnight)).min() else 0
  date.start_of_day() - @offset + 1m * min(earliest, 0)
}

// What a reminder was given for its days.
pub data PlainDays { weekdays: List<Weekday>, first: Date?, last: Date?, except: List<Date> }

pub fn PlainDays.has(self, date: Date) -> Bool {
  names = ["monday", "tuesday", "wednesday", "thursday", "friday", "saturday", "sunday"]
  @weekdays.any(weekday => weekday.name == names[date.weekday() - 1])
    and (@first else date) <= date <= (@last else date)
    and not @except.has(date)
}

// A reminder, and its days as the plain version has them.
pub data PlainReminder { reminder: Reminder, days: PlainDays }

pub fn PlainReminder.alarms(self, plain: PlainTown) -> List<Alarm> {
  plain.alarms([@reminder]).filter(alarm => @days.has(alarm.event.date))
}

// The first of its days that's missing, and could have an alarm from `first` to `last`.
pub fn PlainReminder.first_missing(self, plain: PlainTown, first: Moment, last: Moment) -> Date? {
  lead = @reminder.before
  plain.missing_between(first + lead, last + lead).filter(date => @days.has(date)).min()
}

// When it next rings, or could for a missing date that comes before that alarm's.
fn PlainReminder.next_waking(self, plain: PlainTown, now: Moment) -> Moment? {
  next = @alarms(plain).first_where(alarm => alarm.at > now)
  missing = @first_missing(plain, now + 1us, now + 24h * 30) else return next?.at
  if next is some(alarm) and alarm.event.date < missing { return alarm.at }

  lead = @reminder.before
  max((now + 1us + lead).round_up(1m), plain.start_of(missing)) - lead
}

// The earliest of the dates that the reminders need, by the time that one of them wakes.
pub fn needed_soonest(plain: PlainTown, chosen: [PlainReminder], now: Moment) -> Date? {
  soonest = try chosen.filter_map(each => each.next_waking(plain, now)).min()
  chosen.filter_map(each => each.first_missing(plain, now + 1us, soonest)).min()
}
