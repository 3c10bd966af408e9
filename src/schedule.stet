// A day's times as callers see them, before they're packed and after they're unpacked.

import time { Date }

pub const minutes_per_day = 1440

// The times that a day can have, in order. Imsak, terbit (sunrise) and dhuha aren't among the five
// daily prayers, but timetables print them alongside.
pub type Prayer = imsak | subuh | terbit | dhuha | dzuhur | ashar | maghrib | isya

// Minutes since the midnight that starts a date. An authority may publish a time on that date or
// the next, and an adjustment moves it by less than a day.
pub type Minute = Int where -minutes_per_day <= it < 3 * minutes_per_day

// A time on the town's clock. One that has crossed midnight still belongs to its own date's
// schedule, and prints as 00:10+1 if it's on the day after, or 23:50-1 if it's on the day before.
pub data ClockTime { since_midnight: Minute }

pub fn ClockTime.new(hour: time.Hour, minute: time.MinuteOrSecond) -> ClockTime {
  ClockTime { since_midnight: 60 * hour + minute }
}

pub fn ClockTime.hour(self) -> time.Hour { @since_midnight.floor_mod(minutes_per_day) / 60 }

pub fn ClockTime.minute(self) -> time.MinuteOrSecond { @since_midnight.floor_mod(60) }

// Returns 0 for a time on its schedule's own date, 1 on the day after and -1 on the day before.
pub fn ClockTime.days_later(self) -> Int { @since_midnight.floor_div(minutes_per_day) }

pub ClockTime is Shown, FromText {
  misfit = "must be a time such as 04:35"

  fn text(self) -> Text {
    clock = "{@hour().zero_pad(2)}:{@minute().zero_pad(2)}"
    days = @days_later()
    if days == 0 { clock } else if days > 0 { "{clock}+{days}" } else { "{clock}{days}" }
  }

  // Also accepts 4:35, the Indonesian 04.35 and a spreadsheet's 04:35:00. Any other seconds are
  // refused, since rounding them would give a minute that nobody published.
  fn read(text: Str) -> ClockTime? {
    end = text.find_in(signs) else text.size
    days = if end == text.size { i8(0) } else { try i8.of(try text[end..].to_int()) }
    clock = text[..end]
    separator = try clock.find_in(separators)
    (hour, minute) = (clock[..separator], clock[separator + 1..])
    if hour.size > 2 or minute.size < 2 { return none }
    if minute.bytes[2..] is not [] | [':' | '.', '0', '0'] { return none }

    hours = try time.Hour.of(try hour.parse_digits(10))
    minutes = try time.MinuteOrSecond.of(try minute.bytes[..2].parse_digits(10))
    ClockTime { since_midnight: try Minute.of(minutes_per_day * Int(days) + 60 * hours + minutes) }
  }
}

const signs = ascii_set("+-")
const separators = ascii_set(":.")

// One date's times. A time that the authority doesn't publish is none.
pub data Schedule {
  date: Date,
  imsak: ClockTime? = none,
  subuh: ClockTime,
  terbit: ClockTime? = none,
  dhuha: ClockTime? = none,
  dzuhur: ClockTime,
  ashar: ClockTime,
  maghrib: ClockTime,
  isya: ClockTime,
}

pub fn Schedule.get(self, prayer: Prayer) -> ClockTime? {
  match prayer {
    :imsak => @imsak
    :subuh => @subuh
    :terbit => @terbit
    :dhuha => @dhuha
    :dzuhur => @dzuhur
    :ashar => @ashar
    :maghrib => @maghrib
    :isya => @isya
  }
}

internal spec fn Schedule.minute(self, prayer: Prayer) -> Int? { (try @get(prayer)).since_midnight }

// Minutes to add to a time, which is less than a day either way.
pub type Adjustment = Int where -minutes_per_day < it < minutes_per_day

pub data Adjustments {
  imsak: Adjustment = 0,
  subuh: Adjustment = 0,
  terbit: Adjustment = 0,
  dhuha: Adjustment = 0,
  dzuhur: Adjustment = 0,
  ashar: Adjustment = 0,
  maghrib: Adjustment = 0,
  isya: Adjustment = 0,
}

pub fn Adjustments.get(self, prayer: Prayer) -> Adjustment {
  match prayer {
    :imsak => @imsak
    :subuh => @subuh
    :terbit => @terbit
    :dhuha => @dhuha
    :dzuhur => @dzuhur
    :ashar => @ashar
    :maghrib => @maghrib
    :isya => @isya
  }
}
