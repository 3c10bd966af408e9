test "every ASCII character, anywhere in a name of any size, gets Unicode's key" {
  for size in 1..36 {
    for at in [0, size / 2, size - 1] {
      for byte in 0..128 {
        var bytes = List.filled(size, u8('Q'))
        bytes[at] = u8(byte)
        name = try bytes.utf8()
        expect NameKey(name) == from_any_name(name)
      }
    }
  }
}

// The quick path reads eight bytes at a time, so a pair may be split between two of its words.
test "any two characters that might be spaces, anywhere in a name, get the plain path's key" {
  near_spaces = "\u{8}\t\n\u{b}\r\u{e}\u{1f} !\u{a0}".char_list()
  for size in [0, 7, 8, 29, 30, 42] {
    for at in 0..=size {
      for first in near_spaces {
        for second in near_spaces {
          name = "{"Q".repeat(at)}{first}{second}{"Q".repeat(size - at)}"
          expect NameKey(name) == from_any_name(name)
        }
      }
    }
  }
}

// Missing it would only make a search slower, which no other test would notice.
test "an ordinary name of any size takes the quick path" {
  name = "Kab. Kepulauan Siau Tagulandang Biaro"
  for size in 1..=name.size { expect is_tidy_ascii(name[..size].trim()) }
}

test "names with no odd spacing inside share a key only if Unicode says so" {
  long = "Kabupaten Kepulauan Siau Tagulandang Biaro"
  names: List<Text> = [
    "",
    " ",
    "kota",
    "KOTA\u{a0}",
    "\u{212a}ota",
    "kota\u{0}",
    "Bénoa",
    "BE\u{301}NOA",
    "Benoa",
    long,
    long.upper_ascii(),
    long[..31],
    "{long[..31]} ",
    long[..32],
    long[..30],
  ]

  for a in names {
    for b in names {
      expect (NameKey(a) == NameKey(b)) == (unicode.name_key(a) == unicode.name_key(b))
    }
  }
}

test "names that differ in one character have different keys, unless only its case differs" {
  size = each(1, 8, 9, 24, 25, 31, 32, 33)
  names = List.filled_by(94, i => "{"q".repeat(size - 1)}{Char(u8('!' + i))}")
  for a in names {
    for b in names {
      expect (NameKey(a) == NameKey(b)) == a.equals_no_case_ascii(b)
    }
  }
}
