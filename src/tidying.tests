import ../share/likeness { Gist }
import ./helpers { blank_chars, chars_with }

// Every control that isn't a space, and every character that Unicode says to draw as nothing.
fn invisible_chars() -> List<Char> {
  (chars_with("Cc") + chars_with("Default_Ignorable_Code_Point")).filter(c => not c.is_space())
}

// Returns the text with this character at each place in turn.
fn with_inserted(c: Char, text: Str) -> List<Text> {
  var variants: List<Text> = ["{text}{c}"]
  for (at, _) in unicode.char_indices(text) { variants.push("{text[..at]}{c}{text[at..]}") }
  variants
}

test "no invisible character makes a new spelling in the Latin, Greek or Cyrillic alphabet" {
  text = each("Ann’s 2, OK", "Cafe\u{301}", "Ηώ Дым")
  plain = tidy(Story { title: text, author: text })
  for c in invisible_chars() {
    for variant in with_inserted(c, text) {
      expect tidy(Story { title: variant, author: variant }) == plain
    }
  }
}

// A joiner or an accent after a blank mustn't be kept as if that were a picture or a letter.
type Piece = gap | word | accent | joiner | emoji

fn written(pieces: [Piece], blank: Char) -> Text {
  pieces
    .map(piece => match piece {
      :gap => "{blank}"
      :word => "Salt"
      :accent => "\u{301}"
      :joiner => "\u{200d}"
      :emoji => "❤"
    })
    .join("")
}

test "whichever blank is typed, it's saved as a space would be" (pieces: List<Piece>) {
  for blank in blank_chars() {
    expect tidy_text(written(pieces, blank)) == tidy_text(written(pieces, ' '))
  }
}

test "no title, author or reason is saved with nothing to see in it" {
  for blank in blank_chars() {
    for c in invisible_chars() + blank_chars() {
      text: Title = Title.of("{blank}{c}{blank}") else continue
      expect tidy(Story { title: text }) fails _ and tidy_reason(text) fails _
      expect tidy(Story { title: "Salt", author: Text(text) }) == Story { title: "Salt" }
    }
  }
}

// This doesn't tidy, since a ballot keeps its spellings as they were saved.
test "in any script, the desk suggests titles that differ only in invisible characters" {
  title = each("The Ash", "雪国", "باغ", "❤")
  for c in invisible_chars() {
    for variant in with_inserted(c, title) { expect Gist(variant).is_like(Gist(title)) }
  }
}

test "no title can change the direction of the text round it" {
  for c in "\u{202a}\u{202b}\u{202c}\u{202d}\u{202e}\u{2066}\u{2067}\u{2068}\u{2069}".chars {
    for variant in with_inserted(c, "باغ ❤") { expect tidy_text(variant) == "باغ ❤" }
  }
}

test "an invisible character stays where it changes how a title is drawn" {
  title = each(
    "می\u{200c}روم",  // In Persian, it keeps two letters from joining.
    "ශ්\u{200d}රී",
    "葛\u{e0100}城",
    "❤\u{fe0f}\u{200d}🔥",
    "👩🏽\u{200d}🚀",
    "🏴\u{e0067}\u{e0062}\u{e0073}\u{e0063}\u{e0074}\u{e007f}",
  )
  expect tidy_text(title) == title
}

// Otherwise a clerk who picks a spelling as a work's name would get a different one.
test "tidying a second time changes nothing" (text: Text) {
  expect tidy_text(tidy_text(text)) == tidy_text(text)
}

test "tidying keeps every letter and digit, in order" (text: Text) {
  expect letters_of(tidy_text(text)) == letters_of(text)
}

fn letters_of(text: Str) -> Text {
  var letters = ""
  for c in unicode.nfd(text).chars {
    if unicode.is_default_ignorable(c) { continue }
    if unicode.is_letter(c) or unicode.is_digit(c) { letters.push_char(c) }
  }

  letters
}
