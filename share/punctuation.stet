import unicode

pub fn is_punctuation(c: Char) -> Bool {
  is_quote_or_bracket(c)
    or unicode.category(c) is :connector_punctuation | :dash_punctuation | :other_punctuation
}

// An apostrophe counts, since it's the same character as a closing quotation mark.
pub fn is_quote_or_bracket(c: Char) -> Bool {
  if c is '"' | '\'' | '`' | '<' | '>' { return true }
  unicode.category(c) is :open_punctuation | :close_punctuation | :initial_punctuation
    | :final_punctuation
}
