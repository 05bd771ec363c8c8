// Removes the spaces and invisible characters that would make two spellings of what looks like one.
import calls
import unicode
import ../share/invisible { is_invisible, space_if_blank }
import ../share/story { Author, Reason, Story, Title }

pub fn tidy(story: Story) -> Story {
  title = Title.of(tidy_text(story.title))
    else fail calls.invalid("Enter a title of up to 150 characters.", field: "title")
  author = Author.of(tidy_text(story.author))
    else fail calls.invalid("Keep the author's name to 80 characters.", field: "author")
  Story { title, author }
}

pub fn tidy_reason(typed: Str) -> Reason {
  Reason.of(tidy_text(typed))
    else fail calls.invalid("Give a reason of up to 200 characters.", field: "reason")
}

fn tidy_text(text: Str) -> Text {
  composed = unicode.nfc(without_invisible(text))
  unicode.words(composed).filter(can_be_seen).join(" ")
}

fn without_invisible(text: Str) -> Text {
  var kept = "", base = ' '  // The base is the last character that stands by itself.
  for typed in text.chars {
    c = space_if_blank(typed)
    if is_invisible(c) {
      if is_shaping(c) and can_be_shaped(base) { kept.push_char(c) }
    } else {
      kept.push_char(c)
      if unicode.mark_category(c) is none { base = c }
    }
  }

  kept
}

// Joiners, variation selectors and a flag's tags change how the character before them is drawn.
fn is_shaping(c: Char) -> Bool {
  c is '\u{200c}' | '\u{200d}' | '\u{e0020}'..='\u{e007f}' or unicode.mark_category(c) is not none
}

// Emoji can be, and so can the letters of scripts such as Arabic and Sinhala.
fn can_be_shaped(c: Char) -> Bool {
  if unicode.is_letter(c) {
    return unicode.script(c) is not (:latin | :greek | :cyrillic)
  }

  is_skin_tone = c is '\u{1f3fb}'..='\u{1f3ff}'
  is_skin_tone or unicode.category(c) is :other_symbol
}

fn can_be_seen(word: Str) -> Bool {
  for c in word.chars {
    if unicode.is_printable(c) and not unicode.is_default_ignorable(c) { return true }
  }

  false
}

expect tidy_text("  The\u{a0}Salt \n Road ") == "The Salt Road"
expect tidy_text("Cafe\u{301}") == "Café"
expect tidy_text("Moths \u{200b}") == "Moths"
