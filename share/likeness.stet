// Guesses whether two titles mean the same work. A guess is only ever offered to a person.
import text_search
import ./invisible { is_invisible }
import ./punctuation { is_quote_or_bracket }

// A title without its capitals, accents, punctuation and small words. It only has `marks` if it has
// no words.
pub type Gist { words: List<Text>, letters: Text, digits: List<u8>, marks: List<Char> }

const small_words: [Str] = ["a", "an", "and", "the"]

pub fn Gist.new(title: Str) -> Gist {
  words = without_small_words(words_of(title))
  letters = words.join("")
  digits = letters.bytes.filter(byte => byte.is_digit())
  Gist { words, letters, digits, marks: if words.is_empty() { marks_of(title) } else { [] } }
}

// A title that has only small words keeps them.
pub fn without_small_words(words: [Text]) -> List<Text> {
  main_words = words.filter(word => not small_words.has(word))
  if main_words.is_empty() { words } else { main_words }
}

fn words_of(title: Str) -> List<Text> {
  var plain = ""
  for c in text_search.fold(title).chars {
    if is_invisible(c) { continue }
    match c {
      '\'' | '’' => {}
      'a'..='z' | '0'..='9' => plain.push_char(c)
      '\u{0}'..='\u{bf}' | '\u{2000}'..='\u{206f}' => plain.push(' ')  // These are punctuation.
      else => plain.push_char(c)
    }
  }

  plain.words().list().map(word => Text(word))
}

fn marks_of(title: Str) -> List<Char> {
  var marks = List<Char>()
  for c in text_search.fold(title).chars {
    match c {
      '…' | '‥' => marks.push('.')
      '‼' | '¡' => marks.push('!')
      '⁇' | '¿' => marks.push('?')
      '⁉' | '⁈' | '‽' => marks.extend(['!', '?'])
      else => if not (c.is_space() or is_invisible(c) or is_quote_or_bracket(c)) { marks.push(c) }
    }
  }

  marks
}

pub fn Gist.is_like(self, other: Gist) -> Bool {
  if @words.is_empty() and other.words.is_empty() {
    return @marks == other.marks or @marks.any(mark => other.marks.has(mark))
  }

  // "Part 1" and "Part 2" are only a typo apart, but aren't the same story.
  if @digits != other.digits { return false }

  typos = typos_allowed(min(@letters.size, other.letters.size))
  is_within(@letters.bytes, other.letters.bytes, typos)
    or is_short_for(self, other)
    or is_short_for(other, self)
}

table typos_allowed(letters: Int) -> Size {
  0..=4 => 0
  5..=9 => 1
  else  => 2
}

// People often remember just the start of a long title, or its end.
fn is_short_for(short: Gist, long: Gist) -> Bool {
  dropped = long.words.size - short.words.size
  if dropped <= 0 or short.letters.size < 7 { return false }
  long.words[..short.words.size] == short.words or long.words[dropped..] == short.words
}

// A typo adds a letter, drops one, changes one or swaps two.
fn is_within(first: [u8], second: [u8], typos: Size) -> Bool {
  decreases typos

  if (first.size - second.size).abs() > typos { return false }
  var same = 0
  while same < min(first.size, second.size) and first[same] == second[same] { same += 1 }

  (a, b) = (first[same..], second[same..])
  if a.is_empty() or b.is_empty() { return true }
  if typos == 0 { return false }
  is_swap = a.size > 1 and b.size > 1 and a[0] == b[1] and a[1] == b[0]

  // allow(deep-input): it only goes as deep as the typos that are allowed, which is two.
  is_within(a[1..], b, typos - 1)
    or is_within(a, b[1..], typos - 1)
    or is_within(a[1..], b[1..], typos - 1)
    or (is_swap and is_within(a[2..], b[2..], typos - 1))
}
