// Which dates a town has, and where each comes in its list of days.
//
// Dates are kept as runs of consecutive days, so a whole year takes one run and a gap takes no
// space, however long it is.

must not panic

import bytes { Bytes }
import time { DayNumber }
import ./wire

// `start` is the position of the day `first`.
data Run { first: DayNumber, last: DayNumber, start: Size } where first <= last

fn Run.end(self) -> Int { @start + @last - @first + 1 }

pub type Calendar { runs: List<Run> = [], pub readonly size: Size = 0 }
  claim @size == if @runs.last() is some(run) { run.end() } else { 0 }
  claim every run in @runs { run.end() <= @size }
  claim every i, run in @runs {
    if i == 0 {
      run.start == 0
    } else {
      run.start == @runs[i - 1].end() and run.first > @runs[i - 1].last
    }
  }

pub Calendar is Bytes

pub fn Calendar.new(days: [DayNumber]) -> Calendar {
  require every i in 1..days.size { days[i - 1] < days[i] }
  claim result.indexes(days)

  var runs = List<Run>()
  for position, day in days {
    // Each run so far stands for the days at its positions.
    invariant every run in runs { run.end() <= position and run.is_in(days) }

    if edit runs.last() is some(run) and run.last + 1 == day {
      run.last = day
    } else {
      runs.push(Run { first: day, last: day, start: position })
    }
  }

  calendar = Calendar { runs, size: days.size }
  proof finds_each_day(calendar, days)
  calendar
}

// Returns none unless each day is after the one before.
pub simd fn Calendar.of(days: [DayNumber]) -> Calendar? {
  claim (result is not none) == every i in 1..days.size { days[i - 1] < days[i] }
  claim if result is some(calendar) { calendar.indexes(days) }

  first = days.first() else return Calendar {}
  var strays = 0
  for position, day in days {
    invariant if strays == 0 {
      every i in 0..position { days[i] == first + i }
    }

    strays |= day - first - position
  }

  if strays == 0 and days.last() is some(last) {
    return Calendar { runs: [Run { first, last, start: 0 }], size: days.size }
  }

  if every i in 1..days.size { days[i - 1] < days[i] } { Calendar(days) } else { none }
}

pub inline fn Calendar.position(self, day: Int) -> Size? {
  claim if result is some(position) { position < @size and DayNumber.of(day) is not none }

  run = try @runs.get(@runs.partition_point(each => each.last < day))
  if run.first <= day { run.start + day - run.first } else { none }
}

// Returns the day that follows the run which has this one.
pub inline fn Calendar.end_of_run(self, day: Int) -> Int {
  proved require @position(day) is not none
  claim result > day and every each in day..result { @position(each) is not none }

  @runs[@runs.partition_point(each => each.last < day)].last + 1
}

// Returns the first day and the last, if there's no gap between them.
pub inline fn Calendar.only_run(self) -> (DayNumber, DayNumber)? {
  claim if result is some((first, last)) { last - first + 1 == @size and @runs_from(first) }

  if @runs is [run] { (run.first, run.last) } else { none }
}

// Lists the days in order.
pub fn Calendar.days(self) -> List<DayNumber> {
  claim @indexes(result) and is_rising(result)

  var days = List<DayNumber>()
  for i, run in @runs {
    invariant days.size == if i == 0 { 0 } else { @runs[i - 1].end() }

    for day in run.first..run.last + 1 {
      invariant is_rising(days) and every earlier in days { earlier < day }
      invariant every earlier in 0..i { @runs[earlier].is_in(days) }
      invariant every at in run.start..days.size { days[at] == run.first + at - run.start }

      days.push(day)
    }
  }

  proof finds_each_day(self, days)
  days
}

// Whether each of these days is found at its own position, and no other day is found at all.
pub spec fn Calendar.indexes(self, days: [DayNumber]) -> Bool {
  @size == days.size
    and (every position, day in days { @position(day) == position })
    and every day: Int {
      if @position(day) is some(position) { days[position] == day }
    }
}

// Whether the days are `first` and those that follow it, with no gap.
pub spec fn Calendar.runs_from(self, first: Int) -> Bool {
  every day: Int {
    if first <= day < first + @size {
      @position(day) is some(position) and position == day - first
    } else {
      @position(day) is none
    }
  }
}

pub proof fn Calendar.has_one_day_at_each_position(self) {
  claim every a: Int {
    every b: Int {
      if @position(a) is some(position) and @position(b) == position { a == b }
    }
  }

  prove every later in 0..@runs.size {
    every earlier in 0..later { @runs[earlier].end() <= @runs[later].start }
  }
}

spec fn Run.is_in(self, days: [DayNumber]) -> Bool {
  @end() <= days.size and every at in @start..@end() { days[at] == @first + at - @start }
}

proof fn finds_each_day(calendar: Calendar, days: [DayNumber]) {
  require calendar.size == days.size, every run in calendar.runs { run.is_in(days) }
  claim calendar.indexes(days)

  prove every position, day in days { calendar.position(day) == position } by {
    finds_day(calendar, days, position, calendar.runs.size - 1)
  }
}

// Goes back through the runs to the one that has this position.
proof fn finds_day(calendar: Calendar, days: [DayNumber], position: Int, i: Int) {
  require every run in calendar.runs { run.is_in(days) }
  require 0 <= i < calendar.runs.size, 0 <= position < calendar.runs[i].end()
  claim calendar.position(days[position]) is some(found) and found == position
  decreases i

  if position < calendar.runs[i].start {
    finds_day(calendar, days, position, i - 1)
  } else {
    runs_rise(calendar)
  }
}

// The type only compares each run with the one before, since its claims are tested on loading.
proof fn runs_rise(calendar: Calendar) {
  claim every later in 0..calendar.runs.size {
    every earlier in 0..later { calendar.runs[earlier].last < calendar.runs[later].first }
  }
}

pub spec fn is_rising(days: [DayNumber]) -> Bool {
  every later in 0..days.size {
    every earlier in 0..later { days[earlier] < days[later] }
  }
}

// How a calendar with one run is written, up to that run's first day. Its start is always 0.
const one_run = concat([
  wire.heading(:record, ["runs", "size"]),
  [wire.Kind.records.bits + 1],
  wire.heading(:natural, ["start", "first", "last"]),
  [0],
])

// Writes what std/bytes would.
pub fn Calendar.write(self, edit output: List<u8>) {
  [run] = @runs else return bytes.encode_to(self, edit output)
  output.extend(one_run)
  for number in [run.first, run.last, @size] { wire.put_int(edit output, number) }
}

// Reads what std/bytes would.
pub inline fn Calendar.read(edit reader: wire.Reader) -> Calendar? {
  var ahead = reader
  calendar = read_one_run(edit ahead) else return reader.decode<Calendar>()
  reader = ahead
  calendar
}

inline fn read_one_run(edit reader: wire.Reader) -> Calendar? {
  if not reader.skip(one_run) { return none }
  first = try DayNumber.of(try reader.number(:natural))
  last = try DayNumber.of(try reader.number(:natural))
  size = Int(try reader.number(:natural))
  if first > last or size != last - first + 1 { return none }
  Calendar { runs: [Run { first, last, start: 0 }], size }
}
