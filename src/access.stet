// Who may do what. Queries and mutations get their rows from these functions, and don't test the
// user themselves. Those that are only for clerks take a `Staff`.
import calls
import server/backend { User }
import server/members { Member }
import server/private_rows
import ../share/award { Stage }
import ../share/story { Story }
import ./award_rows
import ./catalog
import ./meaning { is_list_of, listed, merged_papers, papers, picks_of }
import ./soundness { is_catalog }
import ./state { Award, Count, State }
import ./tally { Picks }

// Every member may read every award.
pub fn award(db: State, id: Str) -> Award {
  db.awards.get(id) else fail calls.not_found("There's no such award.")
}

// Returns the award if it's at this stage, and otherwise says where it has got to.
pub fn award_at(db: State, id: Str, stage: Stage) -> Award {
  saved = award(db, id)
  if saved.stage != stage { fail calls.invalid(describe(saved.stage)) }
  saved
}

table describe(stage: Stage) -> Str {
  :nominating => "Nominations for this award haven't been closed yet."
  :merging    => "Nominations for this award have closed."
  :published  => "This award's shortlist has already been published."
  :called_off => "This award has been called off."
}

// Returns the award if its ballots can still change.
pub fn award_taking_ballots(db: State, id: Str, now: Moment) -> Award {
  saved = award_at(db, id, :nominating)
  if not saved.is_open_at(now) {
    fail calls.invalid("Nominations for this award have closed.")
  }

  saved
}

// ## Ballots
// A query or a mutation can only look inside a ballot by these functions, as main.stet claims.

pub fn own_stories(db: State, user: User, id: Str) -> List<Story> {
  claim before private_rows.read_as(owner) { owner == user.id }
  claim result == meaning.own_paper(db, id, user.id)

  stored = db.ballots.get((id, user.id)) else return []
  stored.read(private_rows.read_as(user.id))?.stories else []
}

// Returns those of the circle whom a reminder is for. No reply may say who they are.
pub fn yet_to_nominate(db: State, id: Str, circle: [Member]) -> List<Member> {
  claim result == circle.filter(member => meaning.needs_reminding(member, db, id))

  circle.filter(member => {
    if member.disabled or member.invited { return false }
    stored = db.ballots.get((id, member.id)) else return true
    state.story_count(stored) == 0
  })
}

// This is all that the clerk learns from the ballots. It has each spelling once, alphabetically.
pub fn stories_named(db: State, id: Str) -> List<Story> {
  proved require db.awards.get(id)?.stage == :merging
  claim is_list_of(result, papers(db, id))

  named = all_ballots(db, id).flat_map(stories => stories)
  Set.of(named).into_list().sorted_by(story => story.sort_key())
}

// Returns the ballots that name anything, as places in `works`, leaving out any other work. They're
// sorted, so that their order doesn't say whose they are. It's only none for rows that would fail
// the audit.
pub fn counted_ballots(db: State, id: Str, works: [Story]) -> List<Picks>? {
  proved require db.awards.get(id)?.stage == :published
  claim if is_catalog(listed(db, id), papers(db, id)) { result is not none }

  // Each of the award's ballots is here once, with each spelling as the work that it was merged
  // into.
  claim if result is some(ballots) {
    is_permutation(ballots, merged_papers(papers(db, id), listed(db, id), works))
  }

  spellings = catalog.spellings(db, id)
  numbers = catalog.work_numbers(spellings, works)
  filled_in = all_ballots(db, id).filter(stories => not stories.is_empty())
  prove every paper in filled_in { papers(db, id).has(paper) }

  var merged = List<Picks>()
  for done, stories in filled_in {
    invariant merged.size == done
    invariant every i in 0..done { merged[i] == picks_of(filled_in[i], spellings, works) }

    merged.push(try catalog.picks(stories, numbers))
  }

  prove merged == merged_papers(papers(db, id), spellings, works)
  merged.sorted()
}

// What it takes to show a count to one member, whose own ballot is `mine`.
pub data Published { saved: Count, ballots: List<Picks>, mine: Picks }

pub fn published(db: State, user: User, id: Str) -> Published {
  claim succeeds == (db.awards.row(id)?.stage == :published)
  claim if succeeds {
    db.counts.row(id) == result.saved
      and is_permutation(result.ballots, meaning.all_picks(db, id))
      and result.mine == meaning.own_picks(db, id, user.id)
  }

  if award(db, id).stage != :published {
    fail calls.not_found("This award has no published count.")
  }

  saved = db.counts.get(id) else panic("the rules give a published award a count")
  ballots = counted_ballots(db, id, saved.works) else panic("the audit covers every ballot")
  numbers = catalog.work_numbers(catalog.spellings(db, id), saved.works)
  mine =
    catalog.picks(own_stories(db, user, id), numbers) else panic("the audit covers every ballot")
  Published { saved, ballots, mine }
}

// This is public for the audit. Only the functions that main.stet lists can lead to it.
pub fn all_ballots(db: State, id: Str) -> List<List<Story>> {
  claim result == papers(db, id)

  award_rows.walk(db.ballots, id).map(((_, stored)) => {
    copy (stored.read(private_rows.read_as(stored.owner))
      else panic("an owner can read a row")).stories
  })
}
