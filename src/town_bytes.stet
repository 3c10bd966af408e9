// A town as it's saved.

part of town

// A Town without the parts that can be worked out again.
pub data SavedTown { name: Text, zone: Zone, calendar: Calendar, days: Days, shifts: Shifts }

// In a list of SavedTowns, this comes once, and then each town's values in this order.
pub const saved_fields = wire.heading(:natural, ["days", "name", "calendar", "shifts", "zone"])

const saved_zones = Zone.all.map(zone => wire.text_of(zone.text()))
const five_prayers = [Prayer.subuh, :dzuhur, :ashar, :maghrib, :isya]

internal fn Town.write(self, edit output: List<u8>) {
  @times.days.write(edit output)
  wire.put_text(edit output, @name)
  @calendar.write(edit output)
  wire.put_eight(edit output, lane => i16(@times.shifts[lane]))
  output.extend(saved_zones[Int(@zone)])
}

// Reads what `write` wrote. It returns none where `from_saved` would.
internal inline fn Town.read(edit reader: wire.Reader) -> Town? {
  (days, survey) = try Days.read(edit reader)
  name = try reader.text()
  calendar = try Calendar.read(edit reader)
  var shifts = unadjusted
  for lane, shift in try reader.eight() { shifts[lane] = try Adjustment.of(shift) }
  for zone in Zone.all {
    if reader.skip(saved_zones[Int(zone)]) {
      return check_saved(SavedTown { name, zone, calendar, days, shifts }, survey)
    }
  }

  none
}

// Returns none if the saved town breaks a rule that every Town keeps.
internal fn Town.from_saved(take saved: SavedTown) -> Town? {
  survey = saved.days.survey()
  check_saved(saved, survey)
}

inline fn check_saved(take saved: SavedTown, survey: Survey?) -> Town? {
  proved require saved.days.has_survey(survey)

  SavedTown { name, zone, calendar, days, shifts } = take saved
  if calendar.size != days.size() { return none }

  is_plain = survey is some(summary)
    and five_prayers.all(prayer => summary.always_has(Int(prayer)))
    and days.shows_order(summary, unadjusted)

  // This is why plain days needn't have each published time compared.
  proof if is_plain { order.follows_from_each_day(calendar, days, unadjusted) }
  if not is_plain and not has_five_prayers_in_order(calendar, days) { return none }
  assemble(name, zone, calendar, days, survey, shifts) catch _ { return none }
}

fn has_five_prayers_in_order(calendar: Calendar, days: Days) -> Bool {
  require calendar.size == days.size()
  claim if result { order.is_kept(calendar, days, unadjusted) }

  has_five_prayers = every index in 0..days.size() {
    five_prayers.all(prayer => days.published(index, Int(prayer)) is not none)
  }

  has_five_prayers and order.first_misplaced(calendar, days, unadjusted) is none
}
