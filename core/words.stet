// What counts as a name, for both the parser and the printer.

pub const word_bytes = ascii_set_where(c => c is 'a'..='z' | 'A'..='Z' | '0'..='9' | '_')

// A word can follow a dot, as a field's name.
pub fn is_word(text: Str) -> Bool {
  not text.is_empty() and not text[0].is_digit() and text.bytes.all(byte => word_bytes.has(byte))
}

pub fn is_name(text: Str) -> Bool {
  is_word(text) and text is not "true" | "false" | "null" | "not" | "and" | "or" | "in"
}
