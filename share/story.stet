// A story as someone wrote it down.
import text_search
import ./invisible { space_if_blank }
import ./punctuation { is_punctuation, is_quote_or_bracket }

pub type Title = Text
  where not it.is_blank() and it.char_count() <= 150, "Enter a title of up to 150 characters."

pub type Author = Text where it.char_count() <= 80, "Keep the author's name to 80 characters."

// The author is "" if it wasn't given.
pub data Story { title: Title, author: Author = "" }

pub fn Story.label(self) -> Text {
  if @author.is_empty() { @title } else { "{@title} by {@author}" }
}

// This is for use in a sentence. Two works may have one title, so it gives the author too.
pub fn Story.quoted(self) -> Text {
  if @author.is_empty() { "“{@title}”" } else { "“{@title}” by {@author}" }
}

// Unlike its label, this tells a story from every other, even if a title has "by" in it.
pub fn Story.id(self) -> Text { "{@title.size} {@title} {@author}" }

// Sorting by this is alphabetical, as on a library's shelf, so "The Moths" is next to "Moths". No
// two stories tie, so a sorted list keeps no trace of the order in which they were named.
pub fn Story.sort_key(self) -> (Text, Text, Text) {
  claim never panics
  claim terminates
  claim result.1 == @title and result.2 == @author

  words = from_first_word(@title)
  filed = words.strip_prefix("the ")
    else words.strip_prefix("an ")
    else words.strip_prefix("a ")
    else words
  (filed, @title, @author)
}

// This is in lower case, with no accents, quotation marks or brackets, and one space between words.
fn from_first_word(title: Str) -> Text {
  var kept = "", is_after_space = false
  for folded in text_search.fold(title).chars {
    c = space_if_blank(folded)
    if is_quote_or_bracket(c) or (kept.is_empty() and is_punctuation(c)) { continue }
    if not c.is_space() {
      if is_after_space and not kept.is_empty() { kept.push(' ') }
      kept.push_char(c)
    }

    is_after_space = c.is_space()
  }

  kept
}

test "a title is filed without its article" {
  titles: [Str] = ["Salt", "The Moths", "Theory", "A Winter", "Moths", "Ants"]
  expect titles.sorted_by(title => Story { title }.sort_key())
    == ["Ants", "Moths", "The Moths", "Salt", "Theory", "A Winter"]
}

// Why a clerk ruled a work out, or withdrew it.
pub type Reason = Text where not it.is_blank() and it.char_count() <= 200

// The spellings that a clerk has confirmed mean one story, and the name that they count under. It
// only has a ruling while it's ruled out.
pub data Work { name: Story, spellings: List<Story>, ruling: Reason? = none }

pub fn Work.goes_by(self, story: Story) -> Bool { @name == story or @spellings.has(story) }

// Returns each of the reasons for which these works are ruled out, once.
pub fn reasons_among(works: [Work]) -> List<Reason> {
  claim every reason: Reason {
    result.has(reason) == works.any(work => work.ruling == reason)
  }

  claim result.all_distinct(reason => reason)

  Set.of(works.filter_map(work => work.ruling)).into_list()
}
