// Every character that has another case.
fn cased_chars() -> List<Char> {
  var chars = List<Char>()
  for code in 0..=0x10ffff {
    char = Char.of(u32(code)) else continue
    if unicode.upper("{char}") != "{char}" or unicode.lower("{char}") != "{char}" {
      chars.push(char)
    }
  }

  chars
}

// The name in capitals and in lower case, by the usual rules and by those of Turkish.
fn in_every_case(name: Str) -> List<Text> {
  [
    unicode.upper(name),
    unicode.lower(name),
    unicode.upper(name.replace("i", "İ")),
    unicode.lower(name.replace("I", "ı").replace("İ", "i")),
  ]
}

// No mark, and marks that Unicode puts before a dot above, in its place, and after it.
const marks: List<Text> = ["", "\u{323}", "\u{328}", "\u{301}", "\u{307}", "\u{315}"]

test "names that differ only in case are one name, whatever the letter and however it's typed" {
  for char in cased_chars() {
    for mark in marks {
      // In capitals, a Greek subscript iota is a letter, so the mark would move to another letter.
      if not mark.is_empty() and unicode.nfd("{char}").contains("\u{345}") { continue }
      for name in ["{char}{mark}", "i{char}{mark}ı"] {
        for spelling in in_every_case(name) {
          for typed in [spelling, unicode.nfc(spelling), unicode.nfd(spelling)] {
            expect (name, key_of(typed)) == (name, key_of(name))
          }
        }
      }
    }
  }
}

test "i, I, ı and İ are one letter, under any accents" {
  letter = each("I", "ı", "İ", "I\u{307}", "i\u{307}", "I\u{200b}\u{307}")
  for first in marks {
    for second in marks {
      expect key_of("K{letter}{first}{second}m") == key_of("ki{first}{second}m")
    }
  }
}

test "an accent counts on an i, and a dot counts on any other letter" {
  spellings = [
    "i",
    "í",
    "ì",
    "î",
    "ï",
    "ī",
    "į",
    "ị",
    "í\u{307}",
    "l",
    "iz",
    "iż",
    "ie",
    "iė",
    "ịz",
    "ịż",
  ]
  expect Set.of(spellings.map(spelling => key_of(spelling))).size == spellings.size
}

test "an ASCII name has the same key as it does with an invisible character in it" {
  for code in 0..128 {
    char = Char(u8(code))
    name = "{char}A{char}{char}b {char}"
    expect key_of(name) == key_of("{name}\u{200b}")
  }
}
