// The key that a town is found by. Two names have the same one exactly when `unicode.name_key` says
// so, once their invisible characters are left out and each run of white space is one space. A
// short, tidy name in ASCII gets its key without an allocation or a Unicode table.

must not panic

import unicode

const words = 4
const ones: u64 = 0x0101_0101_0101_0101
const top_bits = 0x80 * ones

// A short key is padded with zeros, and has its size in its last byte.
pub type NameKey = short([u64; words]) | long(Text)

pub inline fn NameKey.new(name: Str) -> NameKey {
  if not is_tidy_ascii(name) { return from_any_name(name) }
  padded = pad(name) else return :long(name.lower_ascii())
  :short([lower(padded[0]), lower(padded[1]), lower(padded[2]), lower(padded[3])])
}

// Whether nothing is left of a name when it's compared.
pub fn is_blank(name: Str) -> Bool {
  for char in name.chars {
    if not char.is_space() and not is_invisible(char) { return false }
  }

  true
}

fn from_any_name(name: Str) -> NameKey {
  key = unicode.name_key(tidied(name))
  if pad(key) is some(padded) { :short(padded) } else { :long(key) }
}

// Leaves out the invisible characters, and makes each run of white space one ordinary space.
fn tidied(name: Str) -> Text {
  var tidy = ""
  tidy.reserve(name.size)
  for char in name.chars {
    if char.is_space() {
      if not tidy.ends_with(" ") { tidy.push(' ') }
    } else if not is_invisible(char) {
      tidy.push_char(char)
    }
  }

  tidy
}

table is_invisible(char: Char) -> Bool {
  '\u{ad}'                => true  // The soft hyphen.
  '\u{200b}'..='\u{200f}' => true  // The zero-width space, joiners and direction marks.
  '\u{202a}'..='\u{202e}' => true  // Direction embeddings and overrides.
  '\u{2060}'..='\u{2069}' => true  // The word joiner, invisible operators and direction isolates.
  '\u{feff}'              => true  // The byte order mark.
  else                    => false
}

// Whether a name is ASCII, and has no white space but single spaces between its words.
inline fn is_tidy_ascii(name: [u8]) -> Bool {
  // The start counts as a space, so that one can't follow it.
  var untidy: u64 = 0, space_before: u64 = 0x80
  for at in 0..name.size by 8 {
    text = name[at..].load_le64_padded()
    spaces = between(text, ' ', ' ')
    untidy |= text | between(text, '\t', '\r') | (spaces & ((spaces <<% 8) | space_before))
    space_before = spaces >> 56
  }

  untidy & top_bits == 0 and name.last() != ' '
}

inline fn pad(text: [u8]) -> [u64; words]? {
  if text.size >= 8 * words { return none }

  var padded = [u64(0); words]
  for word in 0..words {
    if 8 * word < text.size { padded[word] = text[8 * word..].load_le64_padded() }
  }

  padded[words - 1] |= u64(text.size) << 56
  padded
}

// Puts eight ASCII characters in lower case.
inline fn lower(text: u64) -> u64 { text | (between(text, 'A', 'Z') >> 2) }

// Returns the top bit of each of eight ASCII characters that's from `first` to `last`. Each sum
// carries into a byte's top bit at one end of that range.
inline fn between(text: u64, first: u8, last: u8) -> u64 {
  require first <= last < 0x80

  (text +% u64(0x80 - first) * ones) & ~(text +% u64(0x7f - last) * ones) & top_bits
}
