// A story as someone wrote it down.
import text_search

pub type Title = Text
  where not it.is_blank() and it.char_count() <= 150, "Enter a title of up to 150 characters."

pub type Author = Text where it.char_count() <= 80, "Keep the author's name to 80 characters."

// The author is "" if it wasn't given.
pub data Story { title: Title, author: Author = "" }

pub fn Story.label(self) -> Text {
  if @author.is_empty() { @title } else { "{@title} by {@author}" }
}

// This is for use in a sentence. Two works may have one title, so it gives the author too.
pub fn Story.quoted(self) -> Text {
  if @author.is_empty() { "“{@title}”" } else { "“{@title}” by {@author}" }
}

// Unlike its label, this tells a story from every other, even if a title has "by" in it.
pub fn Story.id(self) -> Text { "{@title.size} {@title} {@author}" }

// Sorting by this is alphabetical, as on a library's shelf, so "The Moths" is next to "Moths". No
// two stories tie, so a sorted list keeps no trace of the order in which they were named.
pub fn Story.sort_key(self) -> (Text, Text, Text) {
  claim never panics
  claim terminates

  folded = text_search.fold(@title)
  filed = folded.strip_prefix("the ")
    else folded.strip_prefix("an ")
    else folded.strip_prefix("a ")
    else folded
  (filed, @title, @author)
}

test "a title is filed without its article" {
  titles: [Str] = ["Salt", "The Moths", "Theory", "A Winter", "Moths", "Ants"]
  expect titles.sorted_by(title => Story { title }.sort_key())
    == ["Ants", "Moths", "The Moths", "Salt", "Theory", "A Winter"]
}

// Why a clerk ruled a work out, or withdrew it.
pub type Reason = Text where not it.is_blank() and it.char_count() <= 200

// The spellings that a clerk has confirmed mean one story, and the name that they count under. It
// only has a ruling while it's ruled out.
pub data Work { name: Story, spellings: List<Story>, ruling: Reason? = none }

pub fn Work.goes_by(self, story: Story) -> Bool { @name == story or @spellings.has(story) }

// Returns each of the reasons for which these works are ruled out, once.
pub fn reasons_among(works: [Work]) -> List<Reason> {
  claim every reason: Reason {
    result.has(reason) == works.any(work => work.ruling == reason)
  }

  claim result.all_distinct(reason => reason)

  Set.of(works.filter_map(work => work.ruling)).into_list()
}
