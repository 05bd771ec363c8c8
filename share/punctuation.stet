// What counts as punctuation, for alphabetical order and for the titles that look alike.
import unicode

pub fn is_punctuation(c: Char) -> Bool {
  is_quote_or_bracket(c)
    or unicode.category(c) is :connector_punctuation | :dash_punctuation | :other_punctuation
}

// An apostrophe counts, since it's the same character as a closing quotation mark.
pub fn is_quote_or_bracket(c: Char) -> Bool {
  if c is '"' | '\'' | '`' | '<' | '>' { return true }
  unicode.category(c) is :open_punctuation | :close_punctuation | :initial_punctuation
    | :final_punctuation
}

// Up to here, Unicode has ASCII and then signs such as £, © and ¿. The accented letters come next.
const last_western_sign = '\u{bf}'

// Any script's punctuation, or a symbol on a Western keyboard, such as $ or +.
pub fn is_mark(c: Char) -> Bool {
  is_punctuation(c) or (c <= last_western_sign and unicode.is_punctuation_or_symbol(c))
}

// All that Western text has between its words, including spaces, symbols and signs such as ². It
// leaves out other scripts' punctuation, such as 「 and 。.
pub fn is_western_punctuation(c: Char) -> Bool {
  is_letter_or_digit = c is 'a'..='z' | 'A'..='Z' | '0'..='9'
  is_general_punctuation = c is '\u{2000}'..='\u{206f}'  // Unicode's block of dashes and the like
  (c <= last_western_sign and not is_letter_or_digit) or is_general_punctuation
}
