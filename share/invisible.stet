import unicode

// Whether this is drawn as nothing, like a soft hyphen, or is a control that isn't a space.
pub fn is_invisible(c: Char) -> Bool {
  is_control = c is '\u{0}'..='\u{1f}' | '\u{7f}'..='\u{9f}'
  unicode.is_default_ignorable(c) or (is_control and not c.is_space())
}

// The empty Braille pattern and the null notehead are drawn as gaps, but to Unicode they're
// symbols. This gives a space for those, and any other character as it is.
pub fn space_if_blank(c: Char) -> Char {
  if c is '\u{2800}' | '\u{1d159}' { ' ' } else { c }
}
