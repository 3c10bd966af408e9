# Notes

## Open questions
- **Which times make a day?** SPEC.md doesn't list them. We take the eight that Indonesian timetables print: imsak, subuh, terbit, dhuha, dzuhur, ashar, maghrib and isya. The five prayers are required. Imsak, terbit and dhuha may be left out on any day, since not every authority publishes them.
- **Are two times on the same minute out of order?** We say yes, since a countdown could only show one of them.
- **How does an authority supply its timetable?** We take records, or CSV with the columns that README.md gives. No real authority's file was at hand to try.

## Rules that must always hold
1. Every time I read back is the exact minute that my authority published.
2. My adjustments move each time by exactly the minutes I asked for.
3. My times are never out of order. An adjustment that would do that is refused, and changes nothing.
4. The countdown is to the very next time, even if that's after midnight.
5. Each reminder comes once, at the right moment, whichever side of midnight that is.
6. If my town or a date isn't in the timetable, I'm told so, and never given a guess.
7. An ordinary day takes about eight bytes on my phone.
