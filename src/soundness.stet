// How an award's rows agree with one another, from its ballots to its shortlist. `State.rules`
// proves that every change keeps this true, and `State.invariants` audits the rows that a build
// starts on.
import ../share/award { Places, Stage, max_ballot_size }
import ../share/story { Story }
import ./access
import ./award_rows
import ./catalog
import ./count { is_count }
import ./meaning {
  is_eligible, is_unambiguous, listed, merged_papers, papers, stories_in, was_written, written,
}
import ./reserves { are_withdrawals_from }
import ./state { Award, Count, Spelling, State }

pub spec fn is_valid(db: State) -> Bool {
  opaque
  (every id: Text { is_sound(db, id) }) and every key: (Text, Text) {
    if db.ballots.row(key) is some(stored) { stories_in(stored).size <= max_ballot_size }
  }
}

// Whether the award has just the spellings and the count that its stage calls for, and no
// withdrawal but from its shortlist.
pub spec fn is_sound(db: State, id: Str) -> Bool {
  if not has_sound_withdrawals(db, id) { return false }
  (spellings, saved) = (listed(db, id), db.counts.row(id))
  award = db.awards.row(id) else return spellings.is_empty() and saved is none
  match (award.stage, saved) {
    (:nominating, none) => spellings.is_empty()
    (:merging, none) => is_catalog(spellings, papers(db, id))
    (:published, some(counted)) => is_catalog(spellings, papers(db, id))
      and is_true_count(counted, papers(db, id), spellings, award.terms.places)
    (:called_off, none) => true
    else => false
  }
}

spec fn has_sound_withdrawals(db: State, id: Str) -> Bool {
  withdrawals = db.withdrawals.row(id) else return true
  db.counts.row(id) is some(saved) and are_withdrawals_from(withdrawals, saved)
}

// Whether the count has each work that isn't ruled out once, in any order, and the rounds that the
// papers lead to.
pub spec fn is_true_count(
  saved: Count,
  papers: [[Story]],
  spellings: [Spelling],
  places: Size,
) -> Bool {
  opaque
  are_names_of(saved.works, spellings)
    and is_count(
      saved.rounds,
      merged_papers(papers, spellings, saved.works),
      saved.works.size,
      places,
    )
}

pub spec fn are_names_of(names: [Story], spellings: [Spelling]) -> Bool {
  names.all_distinct(name => name)
    and every name: Story { names.has(name) == is_eligible(name, spellings) }
}

// Whether the papers can be counted: none is too long, and just their spellings are listed.
pub spec fn is_catalog(spellings: [Spelling], papers: [[Story]]) -> Bool {
  papers.all(paper => paper.size <= max_ballot_size)
    and is_unambiguous(spellings)
    and every story: Story { written(spellings).has(story) == was_written(story, papers) }
}

// A start has an empty `before`, and audits everything. After that, an award is audited whenever
// its own row changes, as it does at closing and at publishing. A withdrawal is audited with no
// recount.
pub fn audit_change(before: State, after: State) -> Bool {
  claim if before.awards.size() == 0 { result == is_valid(after) }
  claim if is_valid(after) { result }

  if before.awards.size() == 0 { return audit_all(after) }
  after.awards.all_changes(before.awards, (id, _, _) => audit(after, id))
    and after.withdrawals.all_changes(
      before.withdrawals,
      (id, _, _) => audit_withdrawals(after, id),
    )
}

fn audit_all(db: State) -> Bool {
  claim result == is_valid(db)

  ids = db.awards.all().keys()
    + db.counts.all().keys()
    + db.withdrawals.all().keys()
    + db.spellings.all().keys().map(key => copy key.0)
  prove every id: Text { ids.has(id) or is_sound(db, id) }
  db.ballots.all().values().all(stored => state.story_count(stored) <= max_ballot_size)
    and Set.of(ids).into_list().all(id => audit(db, id))
}

pub fn audit(db: State, id: Str) -> Bool {
  claim result == is_sound(db, id)

  if not audit_withdrawals(db, id) { return false }
  (spellings, saved) = (catalog.spellings(db, id), db.counts.get(id))
  award = db.awards.get(id) else return spellings.is_empty() and saved is none
  match (award.stage, saved) {
    (:nominating, none) => spellings.is_empty()
    (:merging, none) => audit_catalog(spellings, access.all_ballots(db, id))
    (:published, some(counted)) => audit_catalog(spellings, access.all_ballots(db, id))
      and recount(db, id, counted, award.terms.places)
    (:called_off, none) => true
    else => false
  }
}

fn audit_withdrawals(db: State, id: Str) -> Bool {
  claim result == has_sound_withdrawals(db, id)

  withdrawals = db.withdrawals.get(id) else return true
  saved = db.counts.get(id) else return false
  for turn, withdrawal in withdrawals {
    if not reserves.may_withdraw(withdrawal.work, saved, withdrawals[..turn]) { return false }
  }

  true
}

fn recount(db: State, id: Str, saved: Count, places: Places) -> Bool {
  proved require db.awards.row(id)?.stage == :published
  proved require is_catalog(listed(db, id), papers(db, id))
  claim result == is_true_count(saved, papers(db, id), listed(db, id), places)

  eligible = catalog.spellings(db, id).filter(spelling => spelling.ruling is none)
  names = Set.of(eligible.map(spelling => copy spelling.counts_as))
  prove every name: Story { names.has(name) == is_eligible(name, listed(db, id)) }
  works = Set.of(saved.works)
  if works.size < saved.works.size or works != names { return false }

  ballots = access.counted_ballots(db, id, saved.works) else panic("both lists have passed")
  rounds = count.run(ballots, saved.works.size, places)
  proof {
    merged = merged_papers(papers(db, id), listed(db, id), saved.works)
    count.same_count(rounds, ballots, merged, saved.works.size, places)
    if is_count(saved.rounds, merged, saved.works.size, places) {
      count.only_one_count(saved.rounds, rounds, merged, saved.works.size, places)
    }
  }

  rounds == saved.rounds
}

fn audit_catalog(spellings: [Spelling], ballots: [List<Story>]) -> Bool {
  claim result == is_catalog(spellings, ballots)

  names = Map.of(spellings, spelling => (copy spelling.written, copy spelling.counts_as))
  if names.size < spellings.size or ballots.any(stories => stories.size > max_ballot_size) {
    return false
  }

  prove every spelling in spellings { names.get(spelling.written) == spelling.counts_as }
  prove every story: Story { names.has(story) == written(spellings).has(story) }
  rulings = Map.of(spellings, spelling => (copy spelling.counts_as, copy spelling.ruling))
  named = Set.of(ballots.flat_map(stories => stories))
  prove every story: Story { named.has(story) == was_written(story, ballots) }
  spellings.all(
    spelling => (names.get(spelling.counts_as) else spelling.counts_as) == spelling.counts_as
  )
    and spellings.all(spelling => rulings[spelling.counts_as] == spelling.ruling)
    and spellings.all(spelling => named.has(spelling.written))
    and ballots.all(stories => stories.all(story => names.has(story)))
}

// ## Lemmas

pub proof fn new_state_is_valid() { claim is_valid(State {}) }

pub proof fn new_list_is_catalog(spellings: [Spelling], db: State, id: Str) {
  require is_valid(db), meaning.is_list_of(written(spellings), papers(db, id))
  require spellings.all(spelling => spelling.counts_as == spelling.written)
  claim is_catalog(spellings, papers(db, id))

  prove every row in award_rows.rows_of(db.ballots, id) {
    stories_in(row.1).size <= max_ballot_size
  }

  prove written(spellings).all_distinct(story => story)
}

// A change leaves an award's lists as they were, unless it edits one of their rows.
pub proof fn untouched_awards(db: State, was: State) {
  claim every id: Text {
    if every member: Text {
      identical(db.ballots.row((id, member)), was.ballots.row((id, member)))
    } {
      papers(db, id) == papers(was, id)
    }
  } by {
    award_rows.same_rows(db.ballots, was.ballots, id)
  }

  claim every id: Text {
    if every at: Int {
      identical(db.spellings.row((id, at)), was.spellings.row((id, at)))
    } {
      listed(db, id) == listed(was, id)
    }
  } by {
    award_rows.same_rows(db.spellings, was.spellings, id)
  }
}
