# Reviews

## 2027-01-08, at 16dd0e9
**No bug was found.** All of this went through a throwaway app that added jadwal as a package.
- 4,000 generated histories of imports, corrections, adjustments, removals and reloads, each ending in batches, agreed with a separate model. They had many sheet layouts, gaps, wide days, times across midnight, ties and dates from the year 1 to 9998.
- 32 odd sheets, such as lone CRs, stray quotes, a repeated heading and blank rows, were read rightly or refused, apart from point 4 below. Names that look alike matched as README.md says. Saved bytes that were cut short or doubled were refused.
- The furthest moments, leads and limits gave no panic. 84,000 towns, 500,000 dates with gaps, and a batch of 3.65 million alarms each took under a second. 730 daily imports for 514 towns took 2 s.
- Times worked out from the sun for Rote, Sabang and Merauke took 8.3 bytes a day. README.md's examples compile, and the first prints what it says.

### For the owner to decide
Each of these was seen, and none breaks a written rule. Jakarta has 2027-01-01 to 01-14, each with the times 04:09, 04:19, 05:38, 06:08, 12:00, 15:26, 18:14 and 19:29.

1. **Topping up after an adjustment can repeat or lose an alarm.** README.md's `top_up` sets maghrib for 01-02 at 18:14. Adjust maghrib by 3 and top up, and it sets that maghrib again, at 18:17. An alarm that moves back across the kept moment is never given. An app has to clear its alarms and start from the present whenever times or reminders change, and the example doesn't say so.
2. **A missing date can hold back alarms that are known.** Take the five daily prayers. After 2026-12-31 22:00, a batch is empty and reports 12-31, though two weeks are stored. Add a reminder a day before dzuhur, and after 01-13 20:00 it's empty and reports 01-15, though all of 01-14 is stored. With isya adjusted by 300, even a lone subuh reminder gets nothing after 01-01 00:00, despite a clean check. The ticket asks for this, but the phone is silent unless the app acts on the report.
3. **A small limit can fail** (NOTES.md's open question). Ordinary reminders do tie: one at imsak and one 10 minutes before subuh fail with `LimitTooSmall` at a limit of 1, and give two alarms at a limit of 3.
4. **A ditto mark in a hand-typed sheet can give a date another's times.** Put an ignored column after `date`, with a lone `"` in the rows for 01-02 and 01-03. By CSV's rules that's one quoted cell, so the import succeeds, 01-02 gets the times of 01-03, and 01-03 is missing. README.md's limits don't name this.
5. **The limits that README.md names are real, and silent.** A sheet that's cut in its last cell wiped a stored imsak, and one cut at "Banjar" was accepted as that town. An imsak reminder for 01-01 to 01-10, in a town with no imsak, gives an empty batch that reports nothing. A second sheet replaces a stored date, whoever published it.

## 2027-01-08, a second review, at 19c3d94
**No bug was found.** This one looked where the first didn't, again through throwaway apps.
- 30,000 sheets, most with a character or two mistyped, were imported, reloaded and compared with a separate reader. Many had rows near the quick reader's 256 bytes. The two only differed on 163 with a stray quote or a lone CR, which jadwal rightly refused. Plain, `--dev`, `--min` and `--no-avx512` builds agreed.
- Each of a saved timetable's 255 bytes was given every value, with the checksum mended. All that loaded went through countdowns, batches, an import and a reload with no panic.
- Builds of a924377 and 1ca29ef each passed 1,500 saved timetables to this version, and took 1,500 from it, with no change. They had empty towns, and counts, names and adjustments at the edges of the format's widths.
- 100,000 sets of reminders, with 630,000 alarms, were printed, saved and loaded, with leads of a microsecond and dates near both ends of the calendar. Wherever `next_alarms` failed after a batch, the batch reported the same. 200 tasks that shared a town and reminders got the same batch.
- A sheet quoted inside another's cell was ignored. A year for 514 towns took under 0.2 s in any order of rows, and about 10.3 bytes of memory a day. A batch for 29,200 one-day reminders took 1.8 s.
- An app that adds jadwal passes `stet release`. Builds for Android, iOS, ARM Linux, JavaScript and Wasm compile, but **none of those was run**.

### For the owner to decide
Each of these was seen, and none is counted as a bug. Jakarta is as above, unless the point says otherwise.

6. **One town's adjustment can keep out everyone's new timetable.** Store Jakarta with no imsak, and adjust its subuh by -10. A later sheet for Bogor and Jakarta, with imsak at 04:09, is refused whole, as NOTES.md says. But its message, "Jakarta: subuh on 2027-01-02 wouldn't be after the time before it", is just what a faulty sheet gets, so nothing tells the user to change the adjustment.
7. **Two places with one name are one town.** Import a sheet for the city of Bogor and then one for the regency, where only an ignored column says which is which. The regency's times silently replace the city's. In one sheet, they're refused. README.md's limits only warn of two authorities.
8. **A window may not name the earliest missing date.** Take a Thursday reminder and a daily one, from 01-10 to 01-25. `alarms` reports 01-21, or 01-15 if the two are swapped. So an app that shows it as the timetable's end is six days out. A batch reports 01-15 either way.
9. **Two more gaps that are written down are real.** With isya adjusted by 270, `next` at 01-01 00:00 gives imsak and doesn't report 12-31, though an isya of 19:31 there would come first. And bytes from 1ca29ef that spell "Kota Bogor" with two kinds of space don't load at all, which costs the other towns and their adjustments too.
10. **Short or sparse timetables take more than eight bytes a day.** One town saves at 8.3 for a year, 11 for a month, and 17 for a year's Fridays.
11. **Removing many towns is slow, far beyond the spec's hundreds.** Removing each in turn took a few ms at most for 514, 0.5 s for 7,200, and 88 s for 84,000, which took 0.2 s to import.
