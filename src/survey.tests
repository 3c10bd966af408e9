import random

fn word_of(values: [u8?; 8]) -> u64 {
  var bytes = [u8(0); 8]
  for lane, value in values {
    if value is some(minutes) { bytes[lane] = lanes.guard + minutes }
  }

  lanes.from_bytes(bytes)
}

test "one word is noticed, wherever it is in a list of any size" {
  for size in 1..26 {
    for at in 0..size {
      var words = List.filled(size, word_of([none, 5, 5, 5, 5, 5, 5, 5]))
      words[at] = word_of([7, 5, 9, 2, none, 5, 5, 96])
      survey = Survey.of(words)
      expect survey.highest_in(7) == 96 and survey.fall[2] == lanes.guard + 7
      expect survey.used[0] == lanes.guard + 7 and survey.always_has(3) and not survey.always_has(4)
    }
  }
}

test "times that drift together are shown to be in order, even if their ranges overlap" {
  words = List.filled_by(70, day => {
    drift = u8(day)
    imsak: u8? = if 30 <= day < 60 { drift - 30 } else { none }
    word_of([imsak, drift, drift, none, drift, drift, drift, drift])
  })

  (subuh, expected) = each((263, true), (254, true), (253, false))
  origins: [i16; 8] = [283, i16(subuh), 342, 0, 723, 929, 1097, 1171]
  expect Survey.of(words).shows_order(origins) == expected
}

test "a survey never shows an order that isn't there" (seed: u32) {
  var rng = random.new(seed)
  for _ in 0..200 {
    (spread, gaps) = (1 + rng.below(4), rng.below(256))
    words = List.filled_by(1 + rng.below(6), _ => {
      var values: [u8?; 8] = [none; 8]
      for lane in 0..8 {
        if (gaps >> lane) & 1 == 0 or rng.below(2) == 0 { values[lane] = u8(rng.below(spread)) }
      }

      word_of(values)
    })

    var origin = [-4, 600, 1415][rng.below(3)]
    var origins = [i16(0); 8]
    for lane in 0..8 {
      origin += rng.below(8) - 1
      origins[lane] = i16(origin)
    }

    if not Survey.of(words).shows_order(origins) { continue }
    for word in words {
      var latest = -1
      for lane in 0..8 {
        if not lanes.is_used(word, lane) { continue }
        minute = Int(origins[lane]) + lanes.value(word, lane)
        expect latest < minute < minutes_per_day
        latest = minute
      }
    }
  }
}
