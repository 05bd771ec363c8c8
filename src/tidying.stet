// Removes the differences between two spellings that a clerk couldn't see.
import calls
import unicode
import ../share/story { Author, Story, Title }

pub fn tidy(story: Story) -> Story {
  title = Title.of(tidy_text(story.title))
    else fail calls.invalid("Enter a title of up to 150 characters.", field: "title")
  author = Author.of(tidy_text(story.author))
    else fail calls.invalid("Keep the author's name to 80 characters.", field: "author")
  Story { title, author }
}

fn tidy_text(text: Str) -> Text {
  composed = unicode.nfc(text)
  unicode.words(composed).filter(can_be_seen).join(" ")
}

fn can_be_seen(word: Str) -> Bool {
  for c in word.chars {
    if unicode.is_printable(c) and not unicode.is_default_ignorable(c) { return true }
  }

  false
}

expect tidy_text("  The\u{a0}Salt \n Road ") == "The Salt Road"
expect tidy_text("Cafe\u{301}") == "Café"
expect tidy_text("Moths \u{200b}") == "Moths"
