import jadwal { Damaged, LimitTooSmall, Missing, Reason, Refused }
import ./helpers { january, wib }

expect Missing.town("Bogor").text() == "the timetable has no town named Bogor"
expect Missing.date(january(2)).text() == "the timetable has no times for 2027-01-02"
expect Damaged.wrong_checksum.text() == "the saved timetable is damaged or incomplete"

expect LimitTooSmall { at: wib(2, "12:00:00"), count: 3 }.text()
  == "3 alarms are due at 2027-01-02T05:00:00.000Z, which is more than the limit"

test "a refusal names its town, and says what to mend" {
  (reason, text) = each(
    (Reason.out_of_range(january(2), :isya), "isya for 2027-01-02 isn't on that date or the next"),
    (Reason.conflicting_days(january(2)), "2027-01-02 is given twice, with different times"),
    (Reason.conflicting_zones, "it's given in two different time zones"),
  )

  expect Refused { town: "Ambon", reason }.text() == "Ambon: {text}"
}
