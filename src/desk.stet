// The clerk's desk, where spellings are merged into works and works are ruled out. Each change is
// given the works as the clerk saw them, and is refused if another clerk has changed one since.
import calls { Seen }
import server/backend { Staff, Tx }
import server/store
import ../share/award { Status }
import ../share/story { Reason, Story, Work, reasons_among }
import ./access
import ./catalog
import ./meaning { is_list_of, is_unambiguous, is_work, only_spellings_differ, papers, written }
import ./merges {
  is_among, is_merge, is_ruling, is_separation, joins_only, joint_ruling, may_merge, parts_only,
  rulings_agree,
}
import ./soundness { is_sound, is_valid }
import ./state { Award, Distinction, Spelling, State }
import ./suggestions { Suggestion }
import ./tidying { tidy, tidy_reason }

pub data Desk { works: List<Work>, suggestions: List<Suggestion>, fingerprint: Text }

// The desk is empty until nominations are closed.
export query show(_clerk: Staff, db: State, id: Text) -> Desk {
  _ = access.award(db, id)
  desk_of(catalog.spellings(db, id), db.distinctions.all().under(id).values())
}

fn desk_of(spellings: [Spelling], distinctions: [Distinction]) -> Desk {
  claim meaning.are_works_of(result.works, spellings)

  works = catalog.grouped(spellings)
  pairs = suggestions.find(works, distinctions)
  Desk { works, suggestions: pairs, fingerprint: catalog.fingerprint(spellings) }
}

export mutation close_nominations(_clerk: Staff, edit db: State, id: Text, seen: Seen<Status>) {
  claim succeeds
    == ((old db).awards.row(id) is some(was)
      and was.stage == :nominating
      and seen.value.stage == was.stage
      and seen.value.details == was.details)
  claim if succeeds and is_valid(old db) { is_sound(db, id) }

  // Each spelling on the award's ballots is listed as a work of its own, and no other is.
  claim if succeeds and meaning.listed(old db, id).is_empty() {
    is_list_of(written(meaning.listed(db, id)), papers(db, id))
      and meaning.listed(db, id).all(spelling => spelling.counts_as == spelling.written)
  }

  close(edit db, id, seen)
  proof if is_valid(old db) {
    prove is_sound(old db, id)
    soundness.new_list_is_catalog(meaning.listed(db, id), old db, id)
  }
}

// This and `catalog.list` are inline so that the proof below can look inside them.
inline fn close(edit db: State, id: Str, seen: Seen<Status>) {
  award = access.award_at(db, id, :nominating)
  seen.check_unchanged(award.status())
  db.awards.put(id, Award { ..award, stage: :merging })
  catalog.list(edit db, id, access.stories_named(db, id))
}

// Closing works whatever was written. Nothing calls this. The panics that it leaves out are the
// store's checks on its own walks.
pub fn closing_finishes(edit db: State, id: Text, seen: Seen<Status>) {
  proved require is_sound(db, id)
  claim never panics except [
    store.panic_too_many_rows,
    store.panic_missing_row,
    store.panic_key_has_wrong_type,
  ]
  claim terminates

  close(edit db, id, seen)
}

// Merging a single work just gives it a new name. If any of the works is ruled out, so is the
// whole.
export mutation merge(_clerk: Staff, edit db: State, id: Text, works: List<Work>, name: Story) {
  spec was = meaning.listed(old db, id)
  claim only_spellings_differ(db, old db, id)
  claim meaning.is_written_alike(db, old db)
  claim if succeeds and is_sound(old db, id) { is_sound(db, id) }
  claim if succeeds {
    is_merge(meaning.listed(db, id), was, works, tidy(name), joint_ruling(works))
  }

  claim if is_unambiguous(was) and tidy(name) returns tidied {
    succeeds == (is_merging(old db, id) and may_merge(was, works, tidied) and rulings_agree(works))
  }

  // It can't disturb a work that the clerk didn't choose, even by taking its name.
  claim if succeeds and is_unambiguous(was) {
    joins_only(meaning.listed(db, id), was, works) and is_unambiguous(meaning.listed(db, id))
  }

  _ = access.award_at(db, id, :merging)
  current = catalog.works(db, id)
  check_unchanged(works, current)

  ruling = ruling_for(works)
  new_name = tidy(name)
  proof if is_unambiguous(was) { merges.rivals_for_name(was, current, works, new_name) }
  if current.any(other => not works.has(other) and other.goes_by(new_name)) {
    fail calls.invalid("Another work goes by that name. Merge it too, or choose a different name.")
  }

  moved = works.flat_map(work => work.spellings)
  prove every spelling in was { moved.has(spelling.written) == is_among(spelling, works) }
  catalog.assign(edit db, id, moved, new_name, ruling)
  proof if is_unambiguous(was) {
    merges.merge_is_safe(meaning.listed(db, id), was, works, new_name, ruling)
  }
}

fn ruling_for(merged: [Work]) -> Reason? {
  claim succeeds == rulings_agree(merged)
  claim if succeeds { result == joint_ruling(merged) }

  reasons = reasons_among(merged)
  if reasons.size > 1 {
    fail calls.invalid("Works that were ruled out for different reasons can't be merged.")
  }

  reasons.first()
}

// Makes one spelling a work of its own again.
export mutation separate(_clerk: Staff, edit db: State, id: Text, work: Work, spelling: Story) {
  spec was = meaning.listed(old db, id)
  claim only_spellings_differ(db, old db, id)
  claim meaning.is_written_alike(db, old db)
  claim if succeeds and is_sound(old db, id) { is_sound(db, id) }
  claim succeeds == (is_merging(old db, id) and is_work(work, was) and work.spellings.has(spelling))
  claim if succeeds and is_unambiguous(was) { is_separation(meaning.listed(db, id), was, spelling) }

  // It can't merge the spelling into another work, or scatter the ones that it leaves.
  claim if succeeds and is_unambiguous(was) {
    parts_only(meaning.listed(db, id), was, spelling) and is_unambiguous(meaning.listed(db, id))
  }

  _ = access.award_at(db, id, :merging)
  check_unchanged([work], catalog.works(db, id))
  if not work.spellings.has(spelling) { fail calls.invalid("That isn't a spelling of this work.") }

  // If the work was named after that spelling, the rest need another name.
  rest = work.spellings.filter(other => other != spelling)
  if work.name == spelling and rest.first() is some(next) {
    catalog.assign(edit db, id, rest, next, work.ruling)
  }

  catalog.assign(edit db, id, [spelling], spelling, work.ruling)
  proof if is_unambiguous(was) {
    merges.members_of_work(work, was)
    prove every other in was {
      (work.name == spelling and rest.has(other.written))
        == (other.counts_as == spelling and other.written != spelling)
    }

    if rest.first() is some(next) { merges.first_of_rest(work, was, spelling, next) }
    merges.separation_is_safe(meaning.listed(db, id), was, spelling)
  }
}

export mutation rule_out(_clerk: Staff, edit db: State, id: Text, work: Work, reason: Text) {
  spec was = meaning.listed(old db, id)
  claim succeeds
    == (is_merging(old db, id)
      and is_work(work, was)
      and work.ruling is none
      and tidy_reason(reason) returns _)
  claim if succeeds and is_unambiguous(was) {
    is_ruling(meaning.listed(db, id), was, work.name, tidy_reason(reason))
  }

  if work.ruling is not none { fail calls.invalid("That work has already been ruled out.") }
  set_ruling(edit db, id, work, tidy_reason(reason))
}

export mutation reinstate(_clerk: Staff, edit db: State, id: Text, work: Work) {
  spec was = meaning.listed(old db, id)
  claim succeeds == (is_merging(old db, id) and is_work(work, was) and work.ruling is not none)
  claim if succeeds and is_unambiguous(was) {
    is_ruling(meaning.listed(db, id), was, work.name, none)
  }

  if work.ruling is none { fail calls.invalid("That work isn't ruled out.") }
  set_ruling(edit db, id, work, none)
}

fn set_ruling(edit db: State, id: Str, work: Work, ruling: Reason?) {
  spec was = meaning.listed(old db, id)
  claim only_spellings_differ(db, old db, id)
  claim meaning.is_written_alike(db, old db)
  claim if succeeds and is_sound(old db, id) { is_sound(db, id) }
  claim succeeds == (is_merging(old db, id) and is_work(work, was))
  claim if succeeds and is_unambiguous(was) {
    is_ruling(meaning.listed(db, id), was, work.name, ruling)
  }

  _ = access.award_at(db, id, :merging)
  check_unchanged([work], catalog.works(db, id))
  catalog.assign(edit db, id, work.spellings, work.name, ruling)
  proof if is_unambiguous(was) {
    merges.ruling_is_safe(meaning.listed(db, id), was, work, ruling)
  }
}

// Stops a pair from being suggested again. A clerk can still merge it by hand.
export mutation keep_apart(_clerk: Staff, edit db: State, edit tx: Tx, id: Text, pair: Suggestion) {
  claim identical(db.spellings, old db.spellings)

  _ = access.award_at(db, id, :merging)
  check_unchanged([pair.first, pair.second], catalog.works(db, id))
  distinction = Distinction { first: pair.first.name, second: pair.second.name }
  db.distinctions.insert((id, tx.new_id()), distinction)
}

spec fn is_merging(db: State, id: Str) -> Bool { db.awards.row(id)?.stage == :merging }

fn check_unchanged(seen: [Work], current: [Work]) {
  if not seen.all(work => current.has(work)) {
    fail calls.invalid("These titles have changed since you chose them. Please look again.")
  }
}
