// Whether a refused import is put down to the town's adjustments, or to what was published.

import jadwal { Adjustments, Refused, Schedule, Timetable }
import ./fortnight { jakarta, stored }
import ./helpers { clock, january, usual_day }
import ./sheet_text { sheet_of }

// Subuh is where an imsak would be, if Jakarta had one.
fn with_early_subuh() -> Timetable {
  var timetable = stored(jakarta(without_imsak: List.filled_by(14, day => day + 1)))
  timetable.adjust("Jakarta", Adjustments { subuh: -10 })
  timetable
}

fn blames_early_subuh(refused: Refused) -> Bool {
  refused == Refused { town: "Jakarta", reason: :conflicting_adjustments(january(2), :subuh) }
    and refused.text()
      == "Jakarta: the town's adjustments would put subuh on 2027-01-02 out of "
        + "order, so change them first"
}

test "a good sheet isn't blamed for an adjustment, and is imported once that's changed" {
  var timetable = with_early_subuh()
  sheet = sheet_of(
    [("Bogor", :wib, usual_day(2)), ("Jakarta", :wib, usual_day(2))],
    is_slow: each(false, true),
  )
  expect timetable.add_csv(sheet) fails Refused(refused) and blames_early_subuh(refused)
  expect timetable.add("JAKARTA", :wib, [usual_day(2)]) fails refused
    and blames_early_subuh(refused)
  expect timetable.to_bytes() == with_early_subuh().to_bytes()

  timetable.adjust("Jakarta", Adjustments {})
  timetable.add_csv(sheet)
  expect timetable.town_names() == ["Jakarta", "Bogor"]
  expect timetable.adjust("Jakarta", Adjustments { subuh: -10 }) fails Refused(refused)
    and refused == Refused { town: "Jakarta", reason: :out_of_order(january(2), :subuh) }
}

test "a faulty sheet is blamed, even if an adjustment doesn't fit an earlier date" {
  var timetable = with_early_subuh()
  faulty = Schedule { ..usual_day(3), ashar: clock("12:00") }
  sheet = sheet_of(
    [("Jakarta", :wib, usual_day(2)), ("Jakarta", :wib, faulty)],
    is_slow: each(false, true),
  )
  expect timetable.add_csv(sheet) fails Refused(refused)
    and refused.reason == :out_of_order(january(3), :ashar)
    and refused.text() == "Jakarta: ashar on 2027-01-03 wouldn't be after the time before it"
}
