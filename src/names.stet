// Which spellings are the same name.
//
// Text that is pasted from a web page or an e-mail can carry characters that print as nothing, such
// as a zero-width space or a soft hyphen. A clerk can't see them, so they mustn't change a bill.
import unicode

// Two spellings have the same key if they differ only in case, in invisible characters, in how an
// accent was typed, or in the kind and number of spaces around their words.
pub fn key(name: Str) -> Text {
  visible = unicode.split_where(name, char => unicode.is_default_ignorable(char)).join("")
  unicode.name_key(unicode.words(visible).join(" "))
}

pub fn looks_blank(text: Str) -> Bool {
  text.chars.all(char => char.is_space() or unicode.is_default_ignorable(char))
}
