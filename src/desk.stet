// The clerk's desk, where spellings are merged into works. Each change is given the works as the
// clerk saw them, and is refused if another clerk has changed one since.
import calls
import server/backend { Staff, Tx }
import server/private_rows { Private }
import ../share/story { Story, Work }
import ./access
import ./award_rows { AwardTable }
import ./catalog
import ./meaning { is_list_of, papers, was_written, written }
import ./state { Award, Ballot, Distinction, Spelling, State }
import ./suggestions { Suggestion }
import ./tidying { tidy }

pub data Desk { works: List<Work>, suggestions: List<Suggestion>, fingerprint: Text }

// The desk is empty until nominations are closed.
export query show(_clerk: Staff, db: State, id: Text) -> Desk {
  _ = access.award(db, id)
  works = catalog.works(db, id)
  distinctions = db.distinctions.all().under(id).values()
  pairs = suggestions.find(works, distinctions)
  Desk { works, suggestions: pairs, fingerprint: catalog.fingerprint(db, id) }
}

export mutation close_nominations(_clerk: Staff, edit db: State, id: Text) {
  claim succeeds == ((old db).awards.row(id)?.stage == :nominating)

  // Each spelling on the award's ballots is listed as a work of its own, and no other is.
  claim if succeeds and meaning.listed(old db, id).is_empty() {
    is_list_of(written(meaning.listed(db, id)), papers(db, id))
      and meaning.listed(db, id).all(spelling => spelling.counts_as == spelling.written)
  }

  award = access.award_at(db, id, :nominating)
  db.awards.put(id, Award { ..award, stage: :merging })
  catalog.list(edit db, id, access.stories_named(db, id))
}

// Merging a single work just gives it a new name.
export mutation merge(_clerk: Staff, edit db: State, id: Text, works: List<Work>, name: Story) {
  _ = access.award_at(db, id, :merging)
  current = catalog.works(db, id)
  check_unchanged(works, current)

  new_name = tidy(name)
  others = current.filter(work => not works.has(work))
  if others.any(other => other.name == new_name or other.spellings.has(new_name)) {
    fail calls.invalid("Another work goes by that name. Merge it too, or choose a different name.")
  }

  catalog.assign(edit db, id, works.flat_map(work => work.spellings), new_name)
}

// Makes one spelling a work of its own again.
export mutation separate(_clerk: Staff, edit db: State, id: Text, work: Work, spelling: Story) {
  _ = access.award_at(db, id, :merging)
  check_unchanged([work], catalog.works(db, id))
  if not work.spellings.has(spelling) { fail calls.invalid("That isn't a spelling of this work.") }

  // If the work was named after that spelling, the rest need another name.
  rest = work.spellings.filter(other => other != spelling)
  if work.name == spelling and rest.first() is some(next) {
    catalog.assign(edit db, id, rest, next)
  }

  catalog.assign(edit db, id, [spelling], spelling)
}

// Stops a pair from being suggested again. A clerk can still merge it by hand.
export mutation keep_apart(_clerk: Staff, edit db: State, edit tx: Tx, id: Text, pair: Suggestion) {
  _ = access.award_at(db, id, :merging)
  check_unchanged([pair.first, pair.second], catalog.works(db, id))
  distinction = Distinction { first: pair.first.spellings[0], second: pair.second.spellings[0] }
  db.distinctions.insert((id, tx.new_id()), distinction)
}

fn check_unchanged(seen: [Work], current: [Work]) {
  if not seen.all(work => current.has(work)) {
    fail calls.invalid("These titles have changed since you chose them. Please look again.")
  }
}

// Whatever is put in any ballot, the desk shows the same. So it tells the clerk nothing about the
// ballots, beyond the list of spellings that was made when nominations closed.
pub fn hides_ballots(
  edit db: State,
  clerk: Staff,
  id: Text,
  key: (Text, Text),
  ballot: Private<Ballot>,
) -> ProofOnly<Bool> fails nothing {
  claim result

  before = reply_to(() => show(clerk, db, id))
  db.ballots.put(key, ballot)
  after = reply_to(() => show(clerk, db, id))
  proof_only(identical(before, after))
}

// Closing nominations leads to the same desk from any ballots that have the same spellings among
// them, however many ballots there are, and whoever wrote what.
pub fn closing_hides_ballots(
  edit db: State,
  edit other: State,
  clerk: Staff,
  id: Text,
) -> ProofOnly<Bool> fails nothing {
  proved require identical(other, State { ..db, ballots: other.ballots })
  proved require meaning.listed(db, id).is_empty()
  proved require every story: Story {
    was_written(story, papers(db, id)) == was_written(story, papers(other, id))
  }

  claim result

  first = reply_to(() => {
    close_nominations(clerk, edit db, id)
    show(clerk, db, id)
  })

  second = reply_to(() => {
    close_nominations(clerk, edit other, id)
    show(clerk, other, id)
  })

  proof if (old db).awards.row(id)?.stage == :nominating {
    spec (a, b) = (meaning.listed(db, id), meaning.listed(other, id))
    meaning.only_one_list(written(a), written(b), papers(db, id), papers(other, id))
    prove a == b
  }

  proof_only(identical(first, second))
}

type Reply<E> = shown(Desk) | refused(E)

fn reply_to<E>(query: fn() -> Desk fails E) -> Reply<E> {
  :shown(query() catch refusal { return :refused(refusal) })
}
