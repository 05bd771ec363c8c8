import unicode

// Whether this is drawn as nothing, like a soft hyphen, or is a control that isn't a space.
pub fn is_invisible(c: Char) -> Bool {
  is_control = c is '\u{0}'..='\u{1f}' | '\u{7f}'..='\u{9f}'
  unicode.is_default_ignorable(c) or (is_control and not c.is_space())
}
