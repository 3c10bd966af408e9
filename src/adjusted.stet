// Reads packed days with local adjustments applied. The stored words never change.
//
// An adjustment may be negative, or too large for a lane, so it's split in two. Its remainder on
// division by `step` goes into one word of amounts, which is added to a day's word as that's read.
// The rest moves the minute that the lane counts from. So -2 is 30 in the lane and -32 outside it.

part of packed

const step = lanes.max_value - max_offset + 1

pub type Shifts = [Adjustment; lanes.count]

type Origin = i16 where -2 * minutes_per_day < it < 3 * minutes_per_day

pub type Adjusted {
  pub readonly days: Days,
  pub readonly shifts: Shifts,
  amounts: u64,
  origins: [Origin; lanes.count],
}
  claim every lane in 0..8 {
    lanes.byte(@amounts, lane) < step
      and @origins[lane] + lanes.byte(@amounts, lane) == @days.earliest[lane] + @shifts[lane]
  }

pub fn Adjusted.new(take days: Days, shifts: Shifts) -> Adjusted {
  claim result.days == old days and result.shifts == shifts

  var amounts = [u8(0); lanes.count]
  var origins: [Origin; lanes.count] = [0; lanes.count]
  for lane in 0..lanes.count {
    amount = shifts[lane].floor_mod(step)
    amounts[lane] = u8(amount)
    origins[lane] = i16(days.earliest[lane] + shifts[lane] - amount)
  }

  Adjusted { days, shifts, amounts: lanes.from_bytes(amounts), origins }
}

// What an adjusted time should be.
pub spec fn Adjusted.minute(self, index: Size, lane: Lane) -> Int? {
  if @days.published(index, lane) is some(minute) { minute + @shifts[lane] } else { none }
}

pub spec fn Adjusted.has_minute(self, minute: Int) -> Bool {
  any index in 0..@days.size() {
    any lane in 0..8 { @minute(index, lane) == minute }
  }
}

// Reads a single time, which is quicker than unpacking its whole day.
pub inline fn Adjusted.minute_in(self, index: Size, lane: Lane) -> Minute? {
  require index < @days.size()
  claim result == @minute(index, lane)

  if is_wide(@days.words[index]) { return @wide_minutes(index)[lane] }
  try @packed_minute_in(index, lane)
}

// Does the same for a day that isn't wide.
pub inline fn Adjusted.packed_minute_in(self, index: Size, lane: Lane) -> Int? {
  require index < @days.size()
  proved require @days.is_packed(index)
  claim result == @minute(index, lane)

  word = lanes.add(@days.words[index], @amounts)
  if lanes.is_used(word, lane) { Int(@origins[lane]) + lanes.value(word, lane) } else { none }
}

pub inline fn Adjusted.minutes(self, index: Size) -> [Minute?; lanes.count] {
  require index < @days.size()
  claim every lane in 0..8 { result[lane] == @minute(index, lane) }

  stored = @days.words[index]
  if is_wide(stored) { return @wide_minutes(index) }

  word = lanes.add(stored, @amounts)
  var minutes: [Minute?; lanes.count] = [none; lanes.count]
  for lane in 0..lanes.count {
    if lanes.is_used(word, lane) {
      minutes[lane] = Int(@origins[lane]) + lanes.value(word, lane)
    }
  }

  minutes
}

// Returns a day's first time that's at `start` or later, which is in minutes since its midnight.
pub inline fn Adjusted.first_from(self, index: Size, start: i16) -> (Lane, Minute)? {
  require index < @days.size(), -4 * minutes_per_day <= start <= 4 * minutes_per_day

  claim if result is some((lane, minute)) { @minute(index, lane) == minute and minute >= start }
  claim every lane in 0..8 {
    if @minute(index, lane) is some(minute) and minute >= start {
      result is some((first, _)) and first <= lane
    }
  }

  if is_wide(@days.words[index]) {
    for lane, time in @wide_minutes(index) {
      if time is some(minute) and minute >= start { return (lane, minute) }
    }

    return none
  }

  @first_packed_from(index, start)
}

// Does the same for a day that isn't wide.
pub inline fn Adjusted.first_packed_from(self, index: Size, start: i16) -> (Lane, Minute)? {
  require index < @days.size(), -4 * minutes_per_day <= start <= 4 * minutes_per_day
  proved require @days.is_packed(index)

  claim if result is some((lane, minute)) { @minute(index, lane) == minute and minute >= start }
  claim every lane in 0..8 {
    if @minute(index, lane) is some(minute) and minute >= start {
      result is some((first, _)) and first <= lane
    }
  }

  // Every value reaches 0 and none reaches the guard, so clamping doesn't change a comparison.
  var thresholds = [u8(0); lanes.count]
  for lane in 0..lanes.count {
    thresholds[lane] = u8((start - @origins[lane]).clamp(0, lanes.guard))
  }

  word = lanes.add(@days.words[index], @amounts)
  lane = try lanes.first_at_least(word, lanes.from_bytes(thresholds))
  (lane, Int(@origins[lane]) + lanes.value(word, lane))
}

fn Adjusted.wide_minutes(self, index: Size) -> [Minute?; lanes.count] {
  require index < @days.size()
  claim every lane in 0..8 { result[lane] == @minute(index, lane) }

  var minutes: [Minute?; lanes.count] = [none; lanes.count]
  for lane in 0..lanes.count {
    if @days.published(index, lane) is some(minute) { minutes[lane] = minute + @shifts[lane] }
  }

  minutes
}
