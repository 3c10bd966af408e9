// The ways in which a call can fail.

import time { Date }
import ./schedule { Prayer }

// The answer depends on something that the timetable doesn't have.
pub type Missing =
  | town(Text)
  | date(Date)
  // The date that's needed isn't in the years 0 to 9999, so the clock is probably wrong.
  | outside_calendar

Missing is Shown {
  fn text(self) -> Text {
    match self {
      :town(name) => "the timetable has no town named {name}"
      :date(date) => "the timetable has no times for {date}"
      :outside_calendar => "the date is outside the years 0 to 9999"
    }
  }
}

// A batch's first moment has more alarms than its limit.
pub data LimitTooSmall { at: Moment, count: Int }

LimitTooSmall is Shown {
  fn text(self) -> Text {
    "{@count} alarms are due at {@at}, which is more than the limit"
  }
}

// A change to a town was refused, and none of it was made.
pub data Refused { town: Text, reason: Reason }

pub type Reason =
  // This time wouldn't be later than the one before it.
  | out_of_order(Date, Prayer)
  // This published time is neither on its own date nor on the next.
  | out_of_range(Date, Prayer)
  // This date was given twice, with different times.
  | conflicting_days(Date)
  | conflicting_zones
  // An import's times are in order as published, but with the town's adjustments this one wouldn't
  // be later than the one before it.
  | conflicting_adjustments(Date, Prayer)

Refused is Shown {
  fn text(self) -> Text {
    reason = match @reason {
      :out_of_order(date, prayer) => "{prayer.name} on {date} wouldn't be after the time before it"
      :out_of_range(date, prayer) => "{prayer.name} for {date} isn't on that date or the next"
      :conflicting_days(date) => "{date} is given twice, with different times"
      :conflicting_zones => "it's given in two different time zones"
      :conflicting_adjustments(date, prayer) => "the town's adjustments would put {prayer.name} on {date} out of order, so change them first"
    }

    "{@town}: {reason}"
  }
}

// Some bytes aren't a saved timetable.
pub type Damaged = wrong_checksum | invalid_contents

Damaged is Shown {
  fn text(self) -> Text {
    match self {
      :wrong_checksum => "the saved timetable is damaged or incomplete"
      :invalid_contents => "the bytes aren't a timetable that this version can read"
    }
  }
}
