// Guesses whether two stories are the same work. A guess is only ever offered to a person.
//
// A story is read in two ways, which both ignore capitals, accents and small words:
// - Its gist forgives a typo or two, or a forgotten start or end. It goes by the title alone.
// - Its aliases forgive an author in the title box, and characters that only look the same. They
//   allow no typos, since with an author's name in both, "Rain" would be close enough to "Ruin".
//
// The clerk's desk suggests a pair that's alike in either way. A ballot's warning of a repeat only
// compares gists, so it says nothing of "Moths" and "Moths by Ann Lee".
import text_search
import unicode
import ./invisible { is_invisible, space_if_blank }
import ./punctuation { is_mark, is_quote_or_bracket, is_western_punctuation }
import ./story { Story }

// Both readings of a story, as the desk compares them.
pub type Reading { gist: Gist, aliases: Aliases }

pub fn Reading.new(story: Story) -> Reading {
  Reading { gist: Gist(story.title), aliases: Aliases(story) }
}

pub fn Reading.is_like(self, other: Reading) -> Bool {
  @gist.is_like(other.gist) or @aliases.overlap(other.aliases)
}

// ## What both readings ignore

// Visits the text's characters, without its capitals, accents and invisible characters. It skips an
// apostrophe too, which folding straightens, so that "Keeper's" stays one word.
fn for_each_plain_char(text: Str, visit: fn(Char)) {
  for c in text_search.fold(text).chars {
    if c != '\'' and not is_invisible(c) { visit(c) }
  }
}

const small_words: [Str] = ["a", "an", "and", "the"]

// A title that has only small words keeps them.
fn without_small_words(words: [Text]) -> List<Text> {
  main_words = words.filter(word => not small_words.has(word))
  if main_words.is_empty() { words } else { main_words }
}

// ## The gist

// It only has `marks` if it has no words.
pub type Gist { words: List<Text>, letters: Text, digits: List<u8>, marks: List<Char> }

pub fn Gist.new(title: Str) -> Gist {
  words = without_small_words(words_of(title))
  letters = words.join("")
  digits = letters.bytes.filter(byte => byte.is_digit())
  Gist { words, letters, digits, marks: if words.is_empty() { marks_of(title) } else { [] } }
}

// Unlike an alias, this keeps other scripts' punctuation and look-alike letters as they are. Typos
// are allowed and counted by the byte, so reading a title any other way would lose pairs such as
// "Кот" and "Кит", or "「雪」" and "「雨」".
fn words_of(title: Str) -> List<Text> {
  var spaced = ""
  for_each_plain_char(title, c => spaced.push_char(if is_western_punctuation(c) { ' ' } else { c }))
  spaced.words().list().map(word => Text(word))
}

// One mark in common is enough for a gist, though an alias needs them all. So this gives each
// mark's simplest forms, and leaves out the quotation marks that any two titles might share.
fn marks_of(title: Str) -> List<Char> {
  var marks = List<Char>()
  for_each_plain_char(title, c => {
    match c {
      '…' | '‥' => marks.push('.')
      '‼' | '¡' => marks.push('!')
      '⁇' | '¿' => marks.push('?')
      '⁉' | '⁈' | '‽' => marks.extend(['!', '?'])
      else => if not (c.is_space() or is_quote_or_bracket(c)) { marks.push(c) }
    }
  })

  marks
}

pub fn Gist.is_like(self, other: Gist) -> Bool {
  if @words.is_empty() and other.words.is_empty() {
    return @marks == other.marks or @marks.any(mark => other.marks.has(mark))
  }

  // "Part 1" and "Part 2" are only a typo apart, but aren't the same story.
  if @digits != other.digits { return false }

  typos = typos_allowed(min(@letters.size, other.letters.size))
  is_within(@letters.bytes, other.letters.bytes, typos)
    or is_short_for(self, other)
    or is_short_for(other, self)
}

table typos_allowed(letters: Int) -> Size {
  0..=4 => 0
  5..=9 => 1
  else  => 2
}

// People often remember just the start of a long title, or its end.
fn is_short_for(short: Gist, long: Gist) -> Bool {
  dropped = long.words.size - short.words.size
  if dropped <= 0 or short.letters.size < 7 { return false }
  long.words[..short.words.size] == short.words or long.words[dropped..] == short.words
}

// A typo adds a letter, drops one, changes one or swaps two.
fn is_within(first: [u8], second: [u8], typos: Size) -> Bool {
  decreases typos

  if (first.size - second.size).abs() > typos { return false }
  var same = 0
  while same < min(first.size, second.size) and first[same] == second[same] { same += 1 }

  (a, b) = (first[same..], second[same..])
  if a.is_empty() or b.is_empty() { return true }
  if typos == 0 { return false }
  is_swap = a.size > 1 and b.size > 1 and a[0] == b[1] and a[1] == b[0]

  // allow(deep-input): it only goes as deep as the typos that are allowed, which is two.
  is_within(a[1..], b, typos - 1)
    or is_within(a, b[1..], typos - 1)
    or is_within(a[1..], b[1..], typos - 1)
    or (is_swap and is_within(a[2..], b[2..], typos - 1))
}

// ## The aliases

// The ways in which someone else may have typed a story into the title box. Each is a key. `others`
// has the title with its author, and the title cut short at each "by".
type Aliases { title: Text, others: List<Text> }

fn Aliases.new(story: Story) -> Aliases {
  (title, author) = (pieces_of(story.title), pieces_of(story.author))
  var others = List<Text>()
  if not author.is_empty() { others = [key_of(title + author), key_of(author + title)] }
  for at, piece in title {
    if piece == "by" and title[at + 1..].any(is_word) { others.push(key_of(title[..at])) }
  }

  Aliases { title: key_of(title), others }
}

fn Aliases.overlap(self, other: Aliases) -> Bool { @has(other.title) or other.has(@title) }

fn Aliases.has(self, key: Str) -> Bool {
  not key.is_empty() and (@title == key or @others.has(key))
}

// This leaves out spaces, small words and punctuation, unless the punctuation is all that there is.
fn key_of(pieces: [Text]) -> Text {
  words = pieces.filter(is_word)
  if words.is_empty() { pieces.join("") } else { without_small_words(words).join("") }
}

// Returns the words and the marks, in order. Keys have to match exactly, so unlike a gist this
// evens out all that it can: wide and narrow forms, blanks, look-alike letters and every script's
// punctuation. It keeps the marks in their places, so that "!!! by Ann Lee" can be cut at its "by".
fn pieces_of(text: Str) -> List<Text> {
  var spaced = ""
  for_each_plain_char(unicode.nfkc(text), c => {
    if is_quote_or_bracket(c) {
      spaced.push(' ')
    } else if is_mark(c) {
      spaced.add(" {c} ")
    } else {
      spaced.push_char(latin_twin(space_if_blank(c)))
    }
  })

  unicode.words(spaced).map(piece => Text(piece))
}

fn is_word(piece: Text) -> Bool {
  for c in piece.chars { return not is_mark(c) }
  false
}

// These Cyrillic and Greek letters look like Latin ones, at least as capitals.
fn latin_twin(c: Char) -> Char {
  match c {
    'а' | 'α' => 'a'
    'в' | 'β' => 'b'
    'с' => 'c'
    'ԁ' => 'd'
    'е' | 'ε' => 'e'
    'н' | 'һ' | 'η' => 'h'
    'і' | 'ι' => 'i'
    'ј' => 'j'
    'к' | 'κ' => 'k'
    'м' | 'μ' => 'm'
    'ν' => 'n'
    'о' | 'ο' => 'o'
    'р' | 'ρ' => 'p'
    'ԛ' => 'q'
    'ѕ' => 's'
    'т' | 'τ' => 't'
    'ԝ' => 'w'
    'х' | 'χ' => 'x'
    'у' | 'υ' => 'y'
    'ζ' => 'z'
    else => c
  }
}
