// The ways in which someone else may have typed a story into the title box. These allow no typos,
// since with an author's name in both, "Rain" would be close enough to "Ruin".
import text_search
import unicode
import ../share/invisible { is_invisible, space_if_blank }
import ../share/likeness { without_small_words }
import ../share/punctuation { is_punctuation, is_quote_or_bracket }
import ../share/story { Story }

// Each is a key. `others` has the title with its author, and the title cut short at each "by".
pub type Aliases { title: Text, others: List<Text> }

pub fn Aliases.new(story: Story) -> Aliases {
  (title, author) = (pieces_of(story.title), pieces_of(story.author))
  var others = List<Text>()
  if not author.is_empty() { others = [key_of(title + author), key_of(author + title)] }
  for at, piece in title {
    if piece == "by" and title[at + 1..].any(is_word) { others.push(key_of(title[..at])) }
  }

  Aliases { title: key_of(title), others }
}

pub fn Aliases.overlap(self, other: Aliases) -> Bool { @has(other.title) or other.has(@title) }

fn Aliases.has(self, key: Str) -> Bool {
  not key.is_empty() and (@title == key or @others.has(key))
}

// This leaves out spaces, small words and punctuation, unless the punctuation is all that there is.
fn key_of(pieces: [Text]) -> Text {
  words = pieces.filter(is_word)
  if words.is_empty() { pieces.join("") } else { without_small_words(words).join("") }
}

// Returns the words, and each mark that isn't a quotation mark or a bracket, as they read.
fn pieces_of(text: Str) -> List<Text> {
  var spaced = ""
  for c in text_search.fold(unicode.nfkc(text)).chars {
    if is_invisible(c) or c == '\'' { continue }
    if is_quote_or_bracket(c) {
      spaced.push(' ')
    } else if is_mark(c) {
      spaced.add(" {c} ")
    } else {
      spaced.push_char(latin_twin(space_if_blank(c)))
    }
  }

  unicode.words(spaced).map(piece => Text(piece))
}

// As in a Gist, the symbols of a Western keyboard count as punctuation.
fn is_mark(c: Char) -> Bool {
  is_punctuation(c) or (c <= '\u{bf}' and unicode.is_punctuation_or_symbol(c))
}

fn is_word(piece: Text) -> Bool {
  for c in piece.chars { return not is_mark(c) }
  false
}

// These Cyrillic and Greek letters look like Latin ones, at least as capitals.
fn latin_twin(c: Char) -> Char {
  match c {
    'а' | 'α' => 'a'
    'в' | 'β' => 'b'
    'с' => 'c'
    'ԁ' => 'd'
    'е' | 'ε' => 'e'
    'н' | 'һ' | 'η' => 'h'
    'і' | 'ι' => 'i'
    'ј' => 'j'
    'к' | 'κ' => 'k'
    'м' | 'μ' => 'm'
    'ν' => 'n'
    'о' | 'ο' => 'o'
    'р' | 'ρ' => 'p'
    'ԛ' => 'q'
    'ѕ' => 's'
    'т' | 'τ' => 't'
    'ԝ' => 'w'
    'х' | 'χ' => 'x'
    'у' | 'υ' => 'y'
    'ζ' => 'z'
    else => c
  }
}
