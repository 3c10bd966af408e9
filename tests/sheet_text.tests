// Writes sheets for the tests to import.

import jadwal { Prayer, Schedule, Zone }
import ../src/test_basics { heading }
import ./spellings { cell }

// A slow sheet has a comma in a quoted note, which keeps the quick reader from reading it.
pub fn sheet_of(rows: [(Text, Zone, Schedule)], is_slow: Bool = false) -> Text {
  note = if is_slow { "\"a, b\"" } else { "" }
  var text = "note,{heading}"
  for (town, zone, day) in rows {
    times = Prayer.all.map(prayer => day.get(prayer)?.text() else "").join(",")
    text.add("{note},{cell(town)},{zone},{day.date},{times}\n")
  }

  text
}
