// An award's spellings, grouped into works. Nothing here comes from a ballot but the words.
import codec
import sha256
import ../share/story { Story, Work }
import ./award_rows { rows_of }
import ./state { Spelling, State }
import ./tally { Picks }

pub fn spellings(db: State, id: Str) -> List<Spelling> {
  claim result == listed(db, id)

  award_rows.walk(db.spellings, id).map(row => copy row.1)
}

pub fn works(db: State, id: Str) -> List<Work> { grouped(spellings(db, id)) }

// Returns the works in alphabetical order.
fn grouped(spellings: [Spelling]) -> List<Work> {
  claim are_works_of(result, spellings)
  claim every i in 1..result.size { result[i - 1].name.sort_key() <= result[i].name.sort_key() }

  var by_name = Map<Story, List<Story>>()
  for done, spelling in spellings {
    invariant every name: Story { by_name.has(name) == is_name(name, spellings[..done]) }
    invariant every name: Story {
      (by_name.get(name) else []) == spellings_of(name, spellings[..done])
    }

    by_name.get_or_insert(spelling.counts_as, []).push(spelling.written)
  }

  found = by_name.keys().map(name => Work { name, spellings: by_name[name] })
  found.sorted_by(work => work.name.sort_key())
}

// Starts an award's list, with each of these spellings as a work of its own.
pub fn list(edit db: State, id: Str, stories: [Story]) {
  claim if listed(old db, id).is_empty() { listed(db, id) == stories.map(unmerged) }
  claim only_spellings_differ(db, old db, id)

  for number, story in stories {
    invariant only_spellings_differ(db, old db, id)
    invariant every at: Int {
      db.spellings.row((id, at)) == (if 0 <= at < number { some(unmerged(stories[at])) } else { (old db).spellings.row((id, at)) })
    }

    db.spellings.insert((id, number), unmerged(story))
  }

  proof if listed(old db, id).is_empty() {
    prove every at: Int { (old db).spellings.row((id, at)) is none }
    spec rows = range_list(0, stories.size).map(at => ((Text(id), at), unmerged(stories[at])))
    prove every at in 0..stories.size { rows.has(((Text(id), at), unmerged(stories[at]))) }
    award_rows.are_all_rows(rows, db.spellings, id)
  }
}

fn unmerged(story: Story) -> Spelling { Spelling { written: story, counts_as: story } }

// Has each of these spellings count as the work with this name.
pub fn assign(edit db: State, id: Str, moved: [Story], name: Story) {
  for number in 0..db.spellings.count_under(id) {
    spelling = db.spellings.get((id, number)) else panic("spellings are numbered without gaps")
    if moved.has(spelling.written) {
      db.spellings.put((id, number), Spelling { ..spelling, counts_as: name })
    }
  }
}

// This changes whenever a merge does.
pub fn fingerprint(db: State, id: Str) -> Text {
  codec.hex(sha256.sha256(spellings(db, id).map(spelling => spelling.counts_as.id()).join("\n")))
}

// Gives each spelling its work's place among `names`.
pub fn work_numbers(db: State, id: Str, names: [Story]) -> Map<Story, Size> {
  var numbers = Map<Story, Size>()
  for number, name in names { numbers[name] = number }
  Map.of(
    spellings(db, id),
    spelling => (
      copy spelling.written,
      numbers.get(spelling.counts_as) else panic("every work is numbered"),
    ),
  )
}

// Turns a ballot as it was written into the works that it names.
pub fn picks(stories: [Story], numbers: Map<Story, Size>) -> Picks {
  named = stories.map(story => numbers.get(story) else panic("closing lists every spelling"))
  Picks.of(named) else panic("the rules limit a ballot's size")
}

// ## What the claims mean

pub spec fn listed(db: State, id: Str) -> [Spelling] { rows_of(db.spellings, id).map(row => row.1) }

// Whether the two differ in nothing but this award's spellings.
pub spec fn only_spellings_differ(db: State, was: State, id: Str) -> Bool {
  identical(db, State { ..was, spellings: db.spellings })
    and every key: (Text, Int) { key.0 == id or db.spellings.row(key) == was.spellings.row(key) }
}

pub spec fn written(spellings: [Spelling]) -> [Story] { spellings.map(spelling => spelling.written) }

pub spec fn is_name(name: Story, spellings: [Spelling]) -> Bool {
  spellings.any(spelling => spelling.counts_as == name)
}

pub spec fn spellings_of(name: Story, spellings: [Spelling]) -> [Story] {
  written(spellings.filter(spelling => spelling.counts_as == name))
}

// Whether there's one work for each name, with just the spellings that count as it.
pub spec fn are_works_of(works: [Work], spellings: [Spelling]) -> Bool {
  works.all_distinct(work => work.name)
    and spellings.all(spelling => works.any(work => work.name == spelling.counts_as))
    and works.all(work => {
      is_name(work.name, spellings) and work.spellings == spellings_of(work.name, spellings)
    })
}
