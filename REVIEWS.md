# Reviews

## 2027-01-08, at 16dd0e9
**No bug was found.** All of this went through a throwaway app that added jadwal as a package.
- 4,000 generated histories of imports, corrections, adjustments, removals and reloads, each ending in batches, agreed with a separate model. They had many sheet layouts, gaps, wide days, times across midnight, ties and dates from the year 1 to 9998.
- 32 odd sheets, such as lone CRs, stray quotes, a repeated heading and blank rows, were read rightly or refused, apart from point 4 below. Names that look alike matched as README.md says. Saved bytes that were cut short or doubled were refused.
- The furthest moments, leads and limits gave no panic. 84,000 towns, 500,000 dates with gaps, and a batch of 3.65 million alarms each took under a second. 730 daily imports for 514 towns took 2 s.
- Times worked out from the sun for Rote, Sabang and Merauke took 8.3 bytes a day. README.md's examples compile, and the first prints what it says.

### For the owner to decide
Each of these was seen, and none breaks a written rule. Jakarta has 2027-01-01 to 01-14, each with the times 04:09, 04:19, 05:38, 06:08, 12:00, 15:26, 18:14 and 19:29.

1. **Topping up after an adjustment can repeat or lose an alarm.** README.md's `top_up` sets maghrib for 01-02 at 18:14. Adjust maghrib by 3 and top up, and it sets that maghrib again, at 18:17. An alarm that moves back across the kept moment is never given. An app has to clear its alarms and start from the present whenever times or reminders change, and the example doesn't say so.
2. **A missing date can hold back alarms that are known.** Take the five daily prayers. After 2026-12-31 22:00, a batch is empty and reports 12-31, though two weeks are stored. Add a reminder a day before dzuhur, and after 01-13 20:00 it's empty and reports 01-15, though all of 01-14 is stored. With isya adjusted by 300, even a lone subuh reminder gets nothing after 01-01 00:00, despite a clean check. The ticket asks for this, but the phone is silent unless the app acts on the report.
3. **A small limit can fail** (NOTES.md's open question). Ordinary reminders do tie: one at imsak and one 10 minutes before subuh fail with `LimitTooSmall` at a limit of 1, and give two alarms at a limit of 3.
4. **A ditto mark in a hand-typed sheet can give a date another's times.** Put an ignored column after `date`, with a lone `"` in the rows for 01-02 and 01-03. By CSV's rules that's one quoted cell, so the import succeeds, 01-02 gets the times of 01-03, and 01-03 is missing. README.md's limits don't name this.
5. **The limits that README.md names are real, and silent.** A sheet that's cut in its last cell wiped a stored imsak, and one cut at "Banjar" was accepted as that town. An imsak reminder for 01-01 to 01-10, in a town with no imsak, gives an empty batch that reports nothing. A second sheet replaces a stored date, whoever published it.
