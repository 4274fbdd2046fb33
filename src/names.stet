// Which spellings are the same name.
//
// Text that is pasted from a web page or an e-mail can carry characters that print as nothing, such
// as a zero-width space or a soft hyphen. A clerk can't see them, so they mustn't change a bill.
import unicode

// Names are compared by this key, so "ann lee" and "Ann Lee" are one tenant.
pub type NameKey = distinct Text

pub fn key_of(name: Str) -> NameKey { NameKey(common_spelling(name)) }

// Two spellings come out the same if they differ only in case, in invisible characters, in how an
// accent was typed, or in the kind and number of spaces around their words. The file can't say
// which language a name is in, and Turkish pairs i with İ and ı with I, so all four are one letter.
fn common_spelling(name: Str) -> Text {
  // Each row needs several keys, and most names need nothing more than this.
  if name.is_ascii() { return unicode.words(name).join(" ").lower_ascii() }

  visible = unicode.split_where(name, char => unicode.is_default_ignorable(char)).join("")
  folded = unicode.name_key(unicode.words(visible).join(" "))
  if not folded.contains("ı") and not folded.contains(dot_above) { return folded }
  unicode.name_key(with_plain_i(folded))
}

// İ in lower case is an i and then this mark.
const dot_above = "\u{307}"

// Turns each ı, and each i with a dot above it, into a plain i. Their other accents are kept.
fn with_plain_i(folded: Str) -> Text {
  var plain = "", is_on_i = false
  for char in unicode.nfd(folded.replace("ı", "i")).chars {
    if is_on_i and "{char}" == dot_above { continue }
    plain.push_char(char)
    is_on_i = char == 'i' or (is_on_i and goes_before_dot(char))
  }

  plain
}

// Unicode puts some marks, such as a hook below, between a letter and its dot.
fn goes_before_dot(char: Char) -> Bool { unicode.nfd("{dot_above}{char}") == "{char}{dot_above}" }

pub fn looks_blank(text: Str) -> Bool {
  text.chars.all(char => char.is_space() or unicode.is_default_ignorable(char))
}
