// Writes and reads packed days just as std/bytes does, which is left to handle any that are wide.

part of packed

const without_wide_days =
  concat([wire.heading(:record, ["wide", "earliest", "words"]), [wire.Kind.list.bits]])

pub fn Days.write(self, edit output: List<u8>) {
  // Every ordinary word has an isya in its top byte.
  if not @wide.is_empty() or (@words.first() else 0) >> 32 == 0 {
    return bytes.encode_to(self, edit output)
  }

  output.extend(without_wide_days)
  wire.put_eight(edit output, lane => @earliest[lane])
  wire.put_words(edit output, @words)
}

// Also returns their survey, which is what checks that each word is sound.
pub inline fn Days.read(edit reader: wire.Reader) -> (Days, Survey?)? {
  claim if result is some((days, survey)) { days.has_survey(survey) }

  var ahead = reader
  if read_without_wide_days(edit ahead) is some((days, survey)) {
    reader = ahead
    return (days, survey)
  }

  days = try reader.decode<Days>()
  (days, days.survey())
}

inline fn read_without_wide_days(edit reader: wire.Reader) -> (Days, Survey)? {
  claim if result is some((days, survey)) { days.has_survey(survey) }

  if not reader.skip(without_wide_days) { return none }
  starts = try reader.eight()
  check_words(starts, try reader.words())
}

fn check_words(starts: [i16; lanes.count], take words: List<u64>) -> (Days, Survey)? {
  claim if result is some((days, survey)) { days.has_survey(survey) }

  survey = Survey.of(words)
  var earliest: Earliest = [0; lanes.count]
  for lane in 0..lanes.count {
    earliest[lane] = try Published.of(starts[lane])
    highest = survey.highest_in(lane)
    if highest > max_offset or earliest[lane] + highest >= 2 * minutes_per_day { return none }
  }

  prove every word in words { fits(word, earliest) }
  (Days { earliest, words, wide: [] }, survey)
}
