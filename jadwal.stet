// Published prayer times for Indonesian towns, held in about eight bytes per town per day.

pub module

must only panic explicitly

import ./src/chosen_days
import ./src/problems
import ./src/schedule
import ./src/timetable
import ./src/town

pub type Minute = schedule.Minute

pub type Prayer = schedule.Prayer
pub type ClockTime = schedule.ClockTime
pub type Schedule = schedule.Schedule
pub type Adjustment = schedule.Adjustment
pub type Adjustments = schedule.Adjustments

pub type Timetable = timetable.Timetable
pub type Zone = town.Zone
pub type Town = town.Town
pub type Event = town.Event
pub type Countdown = town.Countdown
pub type Reminder = town.Reminder
pub type ChosenDays = chosen_days.ChosenDays
pub type Weekday = chosen_days.Weekday
pub type Alarm = town.Alarm
pub type Batch = town.Batch
pub type ReminderCheck = town.ReminderCheck

pub type Missing = problems.Missing
pub type LimitTooSmall = problems.LimitTooSmall
pub type Refused = problems.Refused
pub type Reason = problems.Reason
pub type Damaged = problems.Damaged
