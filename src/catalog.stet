// An award's spellings, grouped into works. Nothing here comes from a ballot but the words.
import ../share/story { Story, Work }
import ./state { Spelling, State }

pub fn spellings(db: State, id: Str) -> List<Spelling> { db.spellings.all().under(id).values() }

// Returns the works in alphabetical order.
pub fn works(db: State, id: Str) -> List<Work> {
  var by_name = Map<Story, List<Story>>()
  for spelling in spellings(db, id) {
    by_name.get_or_insert(spelling.counts_as, []).push(spelling.written)
  }

  var found = List<Work>()
  for name, written in by_name { found.push(Work { name, spellings: written }) }
  found.sorted_by(work => work.name.sort_key())
}

// Has each of these spellings count as the work with this name.
pub fn assign(edit db: State, id: Str, moved: [Story], name: Story) {
  for number in 0..db.spellings.count_under(id) {
    spelling = db.spellings.get((id, number)) else panic("spellings are numbered without gaps")
    if moved.has(spelling.written) {
      db.spellings.put((id, number), Spelling { ..spelling, counts_as: name })
    }
  }
}
