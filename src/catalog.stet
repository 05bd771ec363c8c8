// An award's spellings, grouped into works. Nothing here comes from a ballot but the words.
import codec
import sha256
import ../share/story { Story, Work }
import ./state { Spelling, State }
import ./tally { Picks }

pub fn spellings(db: State, id: Str) -> List<Spelling> { db.spellings.all().under(id).values() }

// Returns the works in alphabetical order.
pub fn works(db: State, id: Str) -> List<Work> {
  var by_name = Map<Story, List<Story>>()
  for spelling in spellings(db, id) {
    by_name.get_or_insert(spelling.counts_as, []).push(spelling.written)
  }

  var found = List<Work>()
  for name, written in by_name { found.push(Work { name, spellings: written }) }
  found.sorted_by(work => work.name.sort_key())
}

// Has each of these spellings count as the work with this name.
pub fn assign(edit db: State, id: Str, moved: [Story], name: Story) {
  for number in 0..db.spellings.count_under(id) {
    spelling = db.spellings.get((id, number)) else panic("spellings are numbered without gaps")
    if moved.has(spelling.written) {
      db.spellings.put((id, number), Spelling { ..spelling, counts_as: name })
    }
  }
}

// This changes whenever a merge does.
pub fn fingerprint(db: State, id: Str) -> Text {
  codec.hex(sha256.sha256(spellings(db, id).map(spelling => spelling.counts_as.id()).join("\n")))
}

// Gives each spelling its work's place among `names`.
pub fn work_numbers(db: State, id: Str, names: [Story]) -> Map<Story, Size> {
  var numbers = Map<Story, Size>()
  for number, name in names { numbers[name] = number }
  Map.of(
    spellings(db, id),
    spelling => (
      copy spelling.written,
      numbers.get(spelling.counts_as) else panic("every work is numbered"),
    ),
  )
}

// Turns a ballot as it was written into the works that it names.
pub fn picks(stories: [Story], numbers: Map<Story, Size>) -> Picks {
  named = stories.map(story => numbers.get(story) else panic("closing lists every spelling"))
  Picks.of(named) else panic("the rules limit a ballot's size")
}
