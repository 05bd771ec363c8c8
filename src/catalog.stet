// An award's spellings, grouped into works. Nothing here comes from a ballot but the words.
import codec
import sha256
import ../share/award { max_ballot_size }
import ../share/story { Reason, Story, Work }
import ./award_rows
import ./meaning {
  are_works_of, is_alphabetical, is_name, listed, number_of, only_spellings_differ, place_of,
  ruling_on, spellings_of,
}
import ./merges { reassigned }
import ./state { Spelling, State }
import ./tally { Picks }

pub fn spellings(db: State, id: Str) -> List<Spelling> {
  claim result == listed(db, id)

  award_rows.walk(db.spellings, id).map(row => copy row.1)
}

pub fn works(db: State, id: Str) -> List<Work> {
  claim are_works_of(result, listed(db, id))
  claim every work: Work { result.has(work) == meaning.is_work(work, listed(db, id)) } by {
    meaning.is_found(work, result, listed(db, id))
  }

  grouped(spellings(db, id))
}

// Returns the works in alphabetical order, and each one's spellings too. The rows may be in an
// earlier build's order.
pub fn grouped(spellings: [Spelling]) -> List<Work> {
  claim are_works_of(result, spellings) and is_alphabetical(result)

  var by_name = Map<Story, Work>()
  for done, spelling in spellings {
    invariant every name: Story { by_name.has(name) == is_name(name, spellings[..done]) }
    invariant every name: Story {
      if by_name.get(name) is some(work) {
        work.name == name
          and work.spellings == spellings_of(name, spellings[..done])
          and work.ruling == ruling_on(name, spellings[..done])
      }
    }

    Spelling { written, counts_as, ruling } = spelling
    edit work = by_name.get_or_insert(counts_as, Work { name: counts_as, spellings: [], ruling })
    work.spellings.push(written)
  }

  by_name.values().map(with_spellings_sorted).sorted_by(work => work.name.sort_key())
}

fn with_spellings_sorted(work: Work) -> Work {
  claim result.name == work.name and result.ruling == work.ruling
  claim is_permutation(result.spellings, work.spellings) and meaning.are_in_order(result.spellings)

  if work.spellings.size == 1 { return work }  // Most have one, and a key takes time to work out.
  Work { ..work, spellings: work.spellings.sorted_by(story => story.sort_key()) }
}

// Returns the works that are eligible, and then those that are ruled out.
pub fn by_ruling(spellings: [Spelling]) -> (List<Work>, List<Work>) {
  claim are_works_of(result.0 + result.1, spellings)
  claim result.0.all(work => work.ruling is none) and result.1.all(work => work.ruling is not none)
  claim is_alphabetical(result.0) and is_alphabetical(result.1)
  claim result.0.all_distinct(work => work.name) and result.1.all_distinct(work => work.name)
  claim result.1.all(work => meaning.is_work(work, spellings))
  claim if meaning.is_unambiguous(spellings) {
    every name: Story {
      result.0.any(work => work.name == name) == meaning.is_eligible(name, spellings)
    }
  }

  all = grouped(spellings)
  proof if meaning.is_unambiguous(spellings) { meaning.eligible_works(all, spellings) }
  eligible = all.filter(work => work.ruling is none)
  ruled_out = all.filter(work => work.ruling is not none)
  (eligible, ruled_out)
}

// Starts an award's list, with each of these spellings as a work of its own.
pub inline fn list(edit db: State, id: Str, stories: [Story]) {
  claim if listed(old db, id).is_empty() { listed(db, id) == stories.map(unmerged) }
  claim only_spellings_differ(db, old db, id)

  for number, story in stories {
    invariant only_spellings_differ(db, old db, id)
    invariant every at: Int {
      db.spellings.row((id, at))
        == (if 0 <= at < number {
          some(unmerged(stories[at]))
        } else {
          (old db).spellings.row((id, at))
        })
    }

    db.spellings.insert((id, number), unmerged(story))
  }

  proof if listed(old db, id).is_empty() {
    prove every at: Int { (old db).spellings.row((id, at)) is none }
    spec rows = range_list(0, stories.size).map(at => ((Text(id), at), unmerged(stories[at])))
    prove every at in 0..stories.size { rows.has(((Text(id), at), unmerged(stories[at]))) }
    award_rows.are_all_rows(rows, db.spellings, id)
  }
}

fn unmerged(story: Story) -> Spelling { Spelling { written: story, counts_as: story } }

// Has each of these spellings count as the work with this name and this ruling.
pub fn assign(edit db: State, id: Str, moved: [Story], name: Story, ruling: Reason?) {
  claim listed(db, id)
    == listed(old db, id).map(spelling => reassigned(spelling, moved, name, ruling))
  claim only_spellings_differ(db, old db, id)
  claim meaning.is_written_alike(db, old db)

  rows = award_rows.walk(db.spellings, id)
  prove rows.strictly_sorted((a, b) => a.0 < b.0)
  for done, (key, spelling) in rows {
    invariant only_spellings_differ(db, old db, id)
    invariant meaning.is_written_alike(db, old db)
    invariant every i, row in rows {
      db.spellings.row(row.0)
        == (if i < done { reassigned(row.1, moved, name, ruling) } else { row.1 })
    }

    if moved.has(spelling.written) {
      db.spellings.put(key, Spelling { ..spelling, counts_as: name, ruling })
    }
  }

  proof {
    edited = rows.map(row => (row.0, reassigned(row.1, moved, name, ruling)))
    award_rows.are_all_rows(edited, db.spellings, id)
  }
}

// This changes whenever a merge or a ruling does. No tidied text has a line break in it.
pub fn fingerprint(spellings: [Spelling]) -> Text {
  entries = spellings.map(spelling => "{spelling.counts_as.id()}\n{spelling.ruling else ""}")
  codec.hex(sha256.sha256(entries.join("\n")))
}

// Gives each spelling its work's place among `names`, if it's there.
pub fn work_numbers(spellings: [Spelling], names: [Story]) -> Map<Story, Size> {
  claim every story: Story { result.get(story) == number_of(story, spellings, names) }

  var places = Map<Story, Size>()
  for place, name in names {
    invariant every other: Story { places.get(other) == place_of(other, names[..place]) }

    places[name] = place
  }

  var numbers = Map<Story, Size>()
  for done, spelling in spellings {
    invariant every story: Story {
      numbers.get(story) == number_of(story, spellings[..done], names)
    }

    if places.get(spelling.counts_as) is some(place) { numbers[spelling.written] = place }
  }

  numbers
}

// Turns a ballot as it was written into the numbered works that it names. Returns none if there are
// too many.
pub fn picks(stories: [Story], numbers: Map<Story, Size>) -> Picks? {
  claim if stories.size <= max_ballot_size { result is not none }
  claim if result is some(found) { found == stories.filter_map(story => numbers.get(story)) }

  Picks.of(stories.filter_map(story => numbers.get(story)))
}
