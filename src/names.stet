// The key that a town is found by. Two names have the same one exactly when `unicode.name_key` says
// so, but a short name in ASCII gets its key without an allocation or a Unicode table.

must not panic

import unicode

const words = 4
const ones: u64 = 0x0101_0101_0101_0101

// A short key is padded with zeros, and has its size in its last byte.
pub type NameKey = short([u64; words]) | long(Text)

pub inline fn NameKey.new(name: Str) -> NameKey {
  if (name.bytes.first() else 0) > ' '
      and (name.bytes.last() else 0) > ' '
      and pad(name) is some(padded)
      and (padded[0] | padded[1] | padded[2] | padded[3]) & (0x80 * ones) == 0 {
    return :short([lower(padded[0]), lower(padded[1]), lower(padded[2]), lower(padded[3])])
  }

  from_any_name(name)
}

fn from_any_name(name: Str) -> NameKey {
  key = unicode.name_key(name)
  if pad(key) is some(padded) { :short(padded) } else { :long(key) }
}

inline fn pad(text: [u8]) -> [u64; words]? {
  if text.size >= 8 * words { return none }

  var padded = [u64(0); words]
  for word in 0..words {
    if 8 * word < text.size { padded[word] = text[8 * word..].load_le64_padded() }
  }

  padded[words - 1] |= u64(text.size) << 56
  padded
}

// Puts eight ASCII characters in lower case. Each sum carries into a byte's top bit at one end of
// the capitals.
inline fn lower(text: u64) -> u64 {
  capitals = (text +% (0x80 - 'A') * ones) & ~(text +% (0x7f - 'Z') * ones) & (0x80 * ones)
  text | (capitals >> 2)
}
