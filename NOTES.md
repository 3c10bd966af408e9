# Notes

## Rules that must always hold
1. Every time I read back is the exact minute that my authority published.
2. My adjustments move each time by exactly the minutes I asked for.
3. My times are never out of order. An adjustment that would do that is refused, and changes nothing.
4. The countdown is to the very next time, even if that's after midnight.
5. A reminder rings once, at the right moment, for each of its days that has its time, and for no other day, whichever side of midnight the alarm falls.
6. If my town or a date isn't in the timetable, I'm told so, and never given a guess.
7. An ordinary day takes about eight bytes on my phone.
8. A correction that's accepted reaches my town, whatever kinds of space, or invisible characters from README.md's list, are in its name.
9. Names that differ in any other way than README.md allows are never taken for one town.
10. I'm told of a missing date that my reminder needs, and never of one that isn't among its days. The order of my reminders never changes which date that is.
11. If the check lists nothing, my reminder has an alarm for every one of its days between those dates. Where my times cross midnight, asking for one can still report a missing neighboring date, outside those that were checked.
12. A batch never has more alarms than my limit. Nearing the end of my timetable doesn't cost me the alarms before the missing date is needed, and I'm told which date that is.
13. A refused import blames my adjustments exactly when they're all that's wrong with that town.
14. Stray quotes never silently cost me a row, or give a date another row's times, so long as they leave a cell with a line break and ten or more separators. Quotes that leave no such cell are read as CSV has them, as when a row stops at its ditto mark, or when four quotes split the joined text into two cells.

## Other rules
### Times and adjustments
- A day has the eight times that Indonesian timetables print. The five prayers are required, and imsak, terbit and dhuha may be left out on any day.
- A published time has to be on its own date or the next, and published times that are out of order are refused. Two times on the same minute are out of order, since a countdown could only show one of them.
- An adjustment is a whole number of minutes, less than a day either way. It counts from the published time, and applies to all of a town's dates.
- A time that's adjusted across midnight stays in its own date's schedule. It may not reach the neighboring day's times, if that day is stored.
- At the very instant of a time, the next time is the one after it. Imsak, terbit and dhuha count as next times where they're published.

### Reminders
- Alarms that share a moment keep the order of their reminders.
- A reminder with no days never rings, and isn't an error. One with no last date is never over, unless it has no weekdays.
- A batch with a limit of zero or less is empty. One that has reached its limit reports nothing.
- A batch costs as much as the alarms that there are, however large its limit is.
- The check never fails. Its lists are earliest first, with no repeats.

### Missing dates
- A missing date is taken to have times anywhere in its *span*, which runs from its midnight to the next, or as far beyond those as any of the town's stored times go. So if isya is adjusted to 23:59 on the stored dates, a countdown at 00:00 doesn't report a missing yesterday, whose isya might have come at 00:01.
- The countdown goes through the dates in order, from the first whose span isn't over. It stops at the first stored time that's still to come, or reports a missing date that it meets before that. It never jumps a gap.
- A window of alarms needs a missing date if that's one of a reminder's days, and a time in its span would have the alarm in the window. It reports the earliest that it needs, where a date before the year 0 is the earliest and one after 9999 the latest. Any of them is reported before an alarm that's too far off to be a Moment. That alarm, and a date outside those years, are reported as `:outside_calendar`.
- The next alarms and a batch report what a window would, up to and including the first moment at which any reminder rings, or could ring for a missing date with none of its alarms for earlier dates still to come.

### Imports
- One import may repeat a date only with the same times. A later import replaces that date.
- If a town's published times would be out of order anywhere, the reason is `:out_of_order`, as it is for a refused adjustment.
- A later import is refused if it gives a town another zone, so remove the town first. A refusal names one town, so a sheet that's refused for one town's adjustments may still be faulty for a later town.
- A sheet with a heading and no rows adds nothing, and isn't an error. A text without that heading is refused, even if it's empty. So is a sheet with two of any of its eleven columns. Other columns may share a heading.
- A sheet's separator is whichever its heading uses, and it needn't end with a line break.
- Rule 14 covers the heading and ignored columns too, and a line break there is an LF or a CR, even a lone one. The refusal is a `csv.RecordError` with no column, on the line where the cell's row begins.
- A town keeps the spelling that it was first given. Case in a name is ignored by Unicode's full folding, so ß matches ss, and the ligature ﬁ matches fi.
- Only a sheet refuses a blank name. `add` and saved bytes may have one, and all blank names are one town.
