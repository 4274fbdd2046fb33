// The claims compare names by `key_of` too, so only these tests say which names are the same.
import server/scenarios
import ./helpers { header }
import ./ledger { ann_moves_in, played }
import ./main { expect_output }
import ./printed { statement_page }

fn chars_where(is_wanted: fn(Char) -> Bool) -> List<Char> {
  var chars = List<Char>()
  for code in 0..=0x10ffff {
    char = Char.of(u32(code)) else continue
    if is_wanted(char) { chars.push(char) }
  }

  chars
}

// Control characters are left out, since a cell that has one is refused.
fn printable_chars_where(is_wanted: fn(Char) -> Bool) -> List<Char> {
  chars_where(char => is_wanted(char) and not char.is_unsafe_to_print())
}

fn has_another_case(char: Char) -> Bool {
  unicode.upper("{char}") != "{char}" or unicode.lower("{char}") != "{char}"
}

// Keys.

// The name in capitals and in lower case, by the usual rules and by those of Turkish.
fn in_every_case(name: Str) -> List<Text> {
  [
    unicode.upper(name),
    unicode.lower(name),
    unicode.upper(name.replace("i", "İ")),
    unicode.lower(name.replace("I", "ı").replace("İ", "i")),
  ]
}

// No mark, and marks that Unicode puts before a dot above, in its place, and after it.
const marks: List<Text> = ["", "\u{323}", "\u{328}", "\u{301}", "\u{307}", "\u{315}"]

test "names that differ only in case are one name, whatever the letter and however it's typed" {
  for char in chars_where(has_another_case) {
    for mark in marks {
      // In capitals, a Greek subscript iota is a letter, so the mark would move to another letter.
      if not mark.is_empty() and unicode.nfd("{char}").contains("\u{345}") { continue }
      for name in ["{char}{mark}", "i{char}{mark}ı"] {
        for spelling in in_every_case(name) {
          for typed in [spelling, unicode.nfc(spelling), unicode.nfd(spelling)] {
            expect (name, key_of(typed)) == (name, key_of(name))
          }
        }
      }
    }
  }
}

test "i, I, ı and İ are one letter, under any accents" {
  letter = each("I", "ı", "İ", "I\u{307}", "i\u{307}", "I\u{200b}\u{307}")
  for first in marks {
    for second in marks {
      expect key_of("K{letter}{first}{second}m") == key_of("ki{first}{second}m")
    }
  }
}

test "an accent counts on an i, and a dot counts on any other letter" {
  spellings = [
    "i",
    "í",
    "ì",
    "î",
    "ï",
    "ī",
    "į",
    "ị",
    "í\u{307}",
    "l",
    "iz",
    "iż",
    "ie",
    "iė",
    "ịz",
    "ịż",
  ]
  expect Set.of(spellings.map(spelling => key_of(spelling))).size == spellings.size
}

test "an ASCII name has the same key as it does with an invisible character in it" {
  for code in 0..128 {
    char = Char(u8(code))
    name = "{char}A{char}{char}b {char}"
    expect key_of(name) == key_of("{name}\u{200b}")
  }
}

test "a character that can be seen makes another name" (char: Char) {
  if unicode.is_printable(char) and not unicode.is_default_ignorable(char) {
    expect key_of("A{char}1") != key_of("A1")
  }

  expect key_of("A1 1") != key_of("A 11")
}

// Names in rows.

// Expects two spellings to be one tenant, and one unit, wherever a row can name them.
fn expect_one_name(name: Str, spelling: Str) {
  moves_in = "2024-01-31,{name},move-in,{name},,100,"
  expect played([moves_in, "2024-02-10,{spelling},move-out,{spelling},,,"])
    == "{name} (31) {name} 2024-01-31..2024-02-10"
  expect played([moves_in, "2024-02-10,Bo,move-in,{spelling},,90,"]).contains("is still rented")
  expect played([
    moves_in,
    "2024-02-10,Bo,move-in,B2,,90,",
    "2024-02-11,Bo,transfer,B2,{spelling},90,",
  ]).contains("is still rented")
}

test "names are compared without regard to case" {
  expect played([ann_moves_in, "2024-02-10,ANN,move-out,a1,,,"])
    == "Ann (31) A1 2024-01-31..2024-02-10"
}

test "an accent counts, but not its case or how it was typed" {
  moves_in = "2024-01-31,Éva,move-in,Ä1,,100,"
  expect played([moves_in, "2024-02-10,e\u{301}va,move-out,ä1,,,"])
    == "Éva (31) Ä1 2024-01-31..2024-02-10"
  expect played([moves_in, "2024-02-10,Eva,move-out,Ä1,,,"])
    == "3: Eva isn't in unit Ä1 on 2024-02-10"
}

test "a Turkish name in capitals is the same name" {
  expect played([
    "2024-01-01,Ali Yılmaz,move-in,A1,,100,",
    "2024-01-20,ALI YILMAZ,move-in,B1,,100,",
  ]) == "Ali Yılmaz (1) A1 2024-01-01.., B1 2024-01-20.."
  expect_one_name("İpek", "ipek")
}

test "a unit that was pasted with a zero-width space isn't let twice" {
  expect played([ann_moves_in, "2024-02-10,Bo,move-in,A1\u{200b},,100,"])
    == "3: unit A1\u{200b} is still rented to Ann on 2024-02-10"
}

test "a tenant who was pasted with a no-break space keeps their anchor" {
  expect played(["2024-01-31,Ann Lee,move-in,A1,,100,", "2024-02-10,Ann\u{a0}Lee,move-in,B2,,90,"])
    == "Ann Lee (31) A1 2024-01-31.., B2 2024-02-10.."
}

test "no invisible character makes another name, or is a name by itself" {
  chars = "E\u{301}va 1".char_list()
  for unseen in printable_chars_where(char => unicode.is_default_ignorable(char)) {
    for at in 0..=chars.size {
      var spelling = copy chars
      spelling.insert(at, unseen)
      expect_one_name("Éva 1", spelling.map(char => "{char}").join(""))
    }

    expect played(["2024-01-31,{unseen} {unseen},move-in,A1,,100,"]) == "2: tenant can't be blank"
    expect played(["2024-01-31,Ann,move-in,{unseen},,100,"]) == "2: unit can't be blank"
  }
}

test "a name with a direction mark is refused" {
  expect played(["2024-01-31,Ann\u{200f},move-in,A1,,100,"])
    == "2: tenant has a line break or another control character in it"
}

test "no kind or number of spaces between its words makes another name" {
  for space in printable_chars_where(char => char.is_space()) {
    for gap in ["{space}", "{space} ", " \u{200b}{space}"] {
      expect_one_name("Ann Lee", "{gap}Ann{gap}Lee{gap}")
    }
  }
}

// Names in the whole command.

test "i, I, ı and İ are one letter in a tenant, a unit and --tenant, but í is another"
    with scenarios {
  input = header + """
    2027-04-01,İpek Işık,move-in,Kapı 1,,300,
    2027-04-01,Ípek Işık,move-in,B1,,60,
    2027-04-21,ipek ışık,move-out,KAPI 1,,,
    """
  body = """
    İpek Işık, anchor day 1
    Period                    Item             Unit    From         Days    Rent   Amount
    2027-04-01 to 2027-04-30  Move-in charge   Kapı 1  2027-04-01  30/30  300.00   300.00
                              Move-out credit  Kapı 1  2027-04-21  10/30  300.00  -100.00
                              Period total                                         200.00
    Tenant total                                                                   200.00

    Total for İpek Işık: 200.00
    """
  expected = statement_page("2027-04-21", body)
  expect_output("- --tenant 'IPEK IŞIK'", expected, input: input)
}

test "a name in capitals is billed on the account that it already has" with scenarios {
  (name, spelling) = each(("Ali Yılmaz", "ALI YILMAZ"), ("Jan Weiß", "Jan Weiss"))
  anchors = each(("", ""), ("01", "1"))
  input = header + """
    2024-01-01,{name},move-in,A1,,100,{anchors.0}
    2024-01-20,{spelling},move-in,B1,,100,{anchors.1}
    """
  body = """
    {name}, anchor day 1
    Period                    Item            Unit  From         Days    Rent  Amount
    2024-01-01 to 2024-01-31  Move-in charge  A1    2024-01-01  31/31  100.00  100.00
                              Move-in charge  B1    2024-01-20  12/31  100.00   38.71
                              Period total                                     138.71
    Tenant total                                                               138.71

    Total for all tenants: 138.71
    """
  expected = statement_page("2024-01-20", body)
  expect_output("-", expected, input: input)
}
