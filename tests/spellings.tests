// Ways to write a name that leave it the same town's.

import random

// Unicode's White_Space.
pub const spaces = characters([
  (0x09, 0x0d),
  (0x20, 0x20),
  (0x85, 0x85),
  (0xa0, 0xa0),
  (0x1680, 0x1680),
  (0x2000, 0x200a),
  (0x2028, 0x2029),
  (0x202f, 0x202f),
  (0x205f, 0x205f),
  (0x3000, 0x3000),
])

pub const invisibles =
  characters([(0xad, 0xad), (0x200b, 0x200f), (0x202a, 0x202e), (0x2060, 0x2069), (0xfeff, 0xfeff)])

fn characters(ranges: [(u32, u32)]) -> List<Char> {
  var all = List<Char>()
  for (first, last) in ranges {
    for code in first..=last { all.push(Char.of(code) else panic("that's a character")) }
  }

  all
}

// Widens the name's spaces, pads its ends, and puts invisible characters anywhere. Many spellings
// only gain ASCII, since one other character would keep a name off the quick path.
pub fn respelled(edit rng: random.Rng, name: Str) -> Text {
  is_ascii = rng.below(2) == 0
  gaps = if is_ascii { "    \t\n\u{b}\u{c}\r".char_list() } else { copy spaces }
  var spaced = ""
  for at, word in name.split(' ').list() {
    for _ in 0..Int(at > 0) + rng.below(4) / 2 * rng.below(3) {
      spaced.push_char(gaps[rng.below(gaps.size)])
    }

    spaced.add(word)
  }

  if rng.below(4) == 0 { spaced.push_char(gaps[rng.below(gaps.size)]) }

  var chars = spaced.char_list()
  for _ in 0..(if is_ascii { 0 } else { rng.below(5) }) {
    chars.insert(rng.below(chars.size + 1), invisibles[rng.below(invisibles.size)])
  }

  chars.map(char => "{char}").join("")
}

// A line break in a quoted cell keeps the quick reader from reading the sheet.
pub fn cell(name: Str) -> Text {
  if name.has('\n') or name.has('\r') { "\"{name}\"" } else { name }
}

// A sheet's cell doesn't include the spaces and tabs around it.
pub fn as_imported(name: Str) -> Text { name.trim_chars(ascii_set(" \t")) }
