# Notes

## Open questions
1. Should more sheets be refused, for rule 14? The ticket refuses just a cell with a line break and ten separators, and has every other quoted cell read as before, so the package does that. Two kinds of sheet still have rows joined silently, since each is also a valid sheet with short notes. Refusing any cell with a line break and one separator would stop both, and some honest notes too.
   - A row stops at its ditto mark, as in `Jakarta,WIB,2027-01-02,"`, and the next has a ditto mark and its times. The joined cell has three separators, and 01-02 gets the times of 01-03.
   - Four or more stray quotes split the joined text into two cells, so that the one with the line break has fewer than ten. That takes two columns that accept any text, such as two notes side by side.

## Rules that must always hold
1. Every time I read back is the exact minute that my authority published.
2. My adjustments move each time by exactly the minutes I asked for.
3. My times are never out of order. An adjustment that would do that is refused, and changes nothing.
4. The countdown is to the very next time, even if that's after midnight.
5. A reminder rings once, at the right moment, for each of its days that has its time, and for no other day, whichever side of midnight the alarm falls.
6. If my town or a date isn't in the timetable, I'm told so, and never given a guess.
7. An ordinary day takes about eight bytes on my phone.
8. A correction that's accepted reaches my town, whatever kinds of space, or invisible characters from README.md's list, are in its name.
9. Names that differ in any other way than README.md allows are never taken for one town, and a town that isn't there is still reported.
10. I'm told of a missing date that my reminder needs, and never of one that isn't among its days.
11. If the check lists nothing, my reminder has an alarm for every one of its days between those dates. Where my times cross midnight, asking for one can still report a missing neighboring date, outside those that were checked.
12. A batch never has more alarms than my limit.
13. Nearing the end of my timetable doesn't cost me the alarms before the missing date is needed, and I'm told which date that is.
14. Stray quotes never silently cost me a row, or give a date another row's times. The open question has the two cases that get past this.
15. The order of my reminders never changes which date I'm told is missing.
16. A refused import blames my adjustments exactly when they're all that's wrong with that town.

## Other rules
- A day has the eight times that Indonesian timetables print: imsak, subuh, terbit, dhuha, dzuhur, ashar, maghrib and isya. The five prayers are required. Imsak, terbit and dhuha may be left out on any day.
- Two times on the same minute are out of order, since a countdown could only show one of them.
- A reminder's days are the dates that meet all that it's given: weekdays, a first date, a last date and dates to leave out. With none of them it rings daily. One with no days never rings, and isn't an error.
- The date that counts is that of the schedule that the prayer is in, and not the one on which the alarm rings. An Islamic date is never worked out.
- A reminder that's listed twice rings twice. One whose time isn't published on one of its days is skipped there, and only the check reports that.
- The next alarms are empty when no reminder can ever ring again, for a stored date or a missing one. A reminder with no last date is never over, unless it has no weekdays.
- A batch has the soonest alarms after its moment, in a window's order. It has all of a moment's alarms or none of them, and as many moments as fit its limit. Asking again from its last alarm loses and repeats nothing. If its very first moment has more alarms than a positive limit, it fails with `LimitTooSmall`.
- A batch stops where the next alarms would report something missing, and reports the same, unless it has reached its limit.
- An empty batch that reports nothing means that no reminder can ever ring again, unless its limit is zero or less, which always gives one.
- A batch costs as much as the alarms that there are, however large its limit is.
- The check lists a reminder's days between two dates, both included, that aren't stored, and those that don't publish its time. It never fails.
- At the very instant of a time, the next time is the one after it. Imsak, terbit and dhuha count as next times where they're published.
- After the last stored isya, or before a gap, the countdown reports the following date as missing. It doesn't jump to a later one.
- A missing date is taken to have times anywhere from its midnight to the next, or as far beyond those as any of the town's stored times go. A reminder that could be due for a time in that span reports the date, if it's one of its days.
- The next alarms and a batch look as far as the first moment at which any reminder rings, or could ring for a missing date with none of its alarms for earlier dates still to come. The dates that are needed soonest are those that a window up to and including that moment lacks.
- Among missing dates, one before the year 0 is the earliest, and one after 9999 the latest. Any of them is reported before an alarm that's too far off to be a Moment.
- That span only goes by the stored times. So if isya is adjusted to 23:59 on the stored dates, a countdown at 00:00 doesn't report a missing yesterday, whose isya might have come at 00:01.
- The countdown goes through the dates in order, from the first whose span isn't over, and reports one that's missing. It stops at the first stored time that's still to come, since a later date's times would have to follow that one.
- A time that's adjusted across midnight stays in its own date's schedule. It may not reach the neighboring day's times, if that day is stored.
- An adjustment is a whole number of minutes, less than a day either way. It counts from the published time, and applies to all of a town's dates.
- A published time has to be on its own date or the next, and published times that are out of order are refused.
- Case in a name is ignored by Unicode's full folding, so ß matches ss, and the ligature ﬁ matches fi.
- Only a sheet refuses a blank name. `add` and saved bytes may have one, and all blank names are one town.
- An authority's timetable comes as records, or as CSV with the columns that README.md gives. A sheet needn't end with a line break.
- In the limit on a cell's separators, a line break is an LF or a CR, even a lone one.
- One import may repeat a date only with the same times. A later import replaces that date, and keeps the town's other dates and its adjustments.
- A later import is refused if the town's adjustments would put it out of order, or if it has another zone. Change the adjustments, or remove the town, first. A refusal names one town, so a sheet that's refused for one town's adjustments may still be faulty for a later town.
- A sheet with a heading and no rows adds nothing, and isn't an error. A text without that heading is refused, even if it's empty. So is a sheet with two of any of its eleven columns. Other columns may share a heading.
- A timetable doesn't record its authority.
