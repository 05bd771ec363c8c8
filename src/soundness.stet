// How an award's rows agree with one another, from its ballots to its count. `State.rules` proves
// that every change keeps this true, and `State.invariants` audits the rows that a build starts on.
import ../share/award { Stage, max_ballot_size }
import ../share/story { Story }
import ./access
import ./award_rows { rows_of }
import ./catalog
import ./meaning { is_unambiguous, listed, papers, stories_in, was_written, written }
import ./state { Award, Count, Spelling, State }

pub spec fn is_valid(db: State) -> Bool {
  opaque
  (every id: Text { is_sound(db, id) }) and every key: (Text, Text) {
    if db.ballots.row(key) is some(stored) { stories_in(stored).size <= max_ballot_size }
  }
}

pub spec fn is_sound(db: State, id: Str) -> Bool {
  stage = db.awards.row(id)?.stage
  (db.counts.row(id) is not none) == (stage == :published) and match stage {
    none | some(:nominating) => listed(db, id).is_empty()
    some(:merging) | some(:published) => is_catalog(listed(db, id), papers(db, id))
    some(:called_off) => true
  }
}

// Whether just the spellings on the papers are listed, each of them in one work.
pub spec fn is_catalog(spellings: [Spelling], papers: [[Story]]) -> Bool {
  is_unambiguous(spellings)
    and every story: Story { written(spellings).has(story) == was_written(story, papers) }
}

pub fn audit_all(db: State) -> Bool {
  claim result == is_valid(db)

  ids = db.awards.all().keys()
    + db.counts.all().keys()
    + db.spellings.all().keys().map(key => copy key.0)
  prove every id: Text { ids.has(id) or is_sound(db, id) }
  Set.of(ids).into_list().all(id => audit(db, id))
    and db.ballots.all().values().all(stored => state.story_count(stored) <= max_ballot_size)
}

pub fn audit(db: State, id: Str) -> Bool {
  claim result == is_sound(db, id)

  stage = db.awards.get(id)?.stage
  if db.counts.has(id) != (stage == :published) { return false }
  spellings = catalog.spellings(db, id)
  match stage {
    none | some(:nominating) => spellings.is_empty()
    some(:merging) | some(:published) => audit_catalog(spellings, access.all_ballots(db, id))
    some(:called_off) => true
  }
}

fn audit_catalog(spellings: [Spelling], ballots: [List<Story>]) -> Bool {
  claim result == is_catalog(spellings, ballots)

  names = Map.of(spellings, spelling => (copy spelling.written, copy spelling.counts_as))
  if names.size < spellings.size { return false }
  prove every spelling in spellings { names.get(spelling.written) == spelling.counts_as }
  prove every story: Story { names.has(story) == written(spellings).has(story) }
  named = Set.of(ballots.flat_map(stories => stories))
  prove every story: Story { named.has(story) == was_written(story, ballots) }
  spellings.all(
    spelling => (names.get(spelling.counts_as) else spelling.counts_as) == spelling.counts_as
  )
    and spellings.all(spelling => named.has(spelling.written))
    and ballots.all(stories => stories.all(story => names.has(story)))
}

// ## Lemmas

pub proof fn new_state_is_valid() { claim is_valid(State {}) }

// A change leaves an award's lists as they were, unless it edits one of their rows.
pub proof fn untouched_awards(db: State, was: State) {
  claim every id: Text {
    if every member: Text {
      identical(db.ballots.row((id, member)), was.ballots.row((id, member)))
    } {
      papers(db, id) == papers(was, id)
    }
  } by {
    award_rows.same_rows(db.ballots, was.ballots, id)
  }

  claim every id: Text {
    if every at: Int {
      identical(db.spellings.row((id, at)), was.spellings.row((id, at)))
    } {
      listed(db, id) == listed(was, id)
    }
  } by {
    award_rows.same_rows(db.spellings, was.spellings, id)
  }
}
