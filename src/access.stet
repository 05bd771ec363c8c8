// Who may do what. Queries and mutations get their rows from these functions, and don't test the
// user themselves. Those that are only for clerks take a `Staff`.
import calls
import server/backend { User }
import server/private_rows { Private }
import ../share/award { Stage }
import ../share/story { Story }
import ./award_rows { rows_of }
import ./catalog
import ./state { Award, Ballot, Count, State }
import ./tally { Picks }

// Every member may read every award.
pub fn award(db: State, id: Str) -> Award {
  db.awards.get(id) else fail calls.not_found("There's no such award.")
}

// Returns the award if it's at this stage, and otherwise says where it has got to.
pub fn award_at(db: State, id: Str, stage: Stage) -> Award {
  saved = award(db, id)
  if saved.stage != stage { fail calls.invalid(describe(saved.stage)) }
  saved
}

table describe(stage: Stage) -> Str {
  :nominating => "Nominations for this award haven't been closed yet."
  :merging    => "Nominations for this award have closed."
  :published  => "This award's shortlist has already been published."
  :called_off => "This award has been called off."
}

// Returns the award if its ballots can still change.
pub fn award_taking_ballots(db: State, id: Str, now: Moment) -> Award {
  saved = award_at(db, id, :nominating)
  if not saved.is_open_at(now) {
    fail calls.invalid("Nominations for this award have closed.")
  }

  saved
}

// ## Ballots
// A query or a mutation can only look inside a ballot by these functions, as main.stet claims.

pub fn own_stories(db: State, user: User, id: Str) -> List<Story> {
  claim before private_rows.read_as(owner) { owner == user.id }

  stored = db.ballots.get((id, user.id)) else return []
  stored.read(private_rows.read_as(user.id))?.stories else []
}

// This is all that the clerk learns from the ballots. It has each spelling once, alphabetically.
pub fn stories_named(db: State, id: Str) -> List<Story> {
  proved require db.awards.get(id)?.stage == :merging
  claim is_list_of(result, papers(db, id))

  named = all_ballots(db, id).flat_map(stories => stories)
  Set.of(named).into_list().sorted_by(story => story.sort_key())
}

// Returns the ballots that name anything, as places in `works`. They're sorted, so that their order
// doesn't say whose they are.
pub fn counted_ballots(db: State, id: Str, works: [Story]) -> List<Picks> {
  proved require db.awards.get(id)?.stage == :published

  numbers = catalog.work_numbers(db, id, works)
  filled_in = all_ballots(db, id).filter(stories => not stories.is_empty())
  filled_in.map(stories => catalog.picks(stories, numbers)).sorted()
}

// What it takes to show a count to one member, whose own ballot is `mine`.
pub data Published { saved: Count, ballots: List<Picks>, mine: Picks }

pub fn published(db: State, user: User, id: Str) -> Published {
  if award(db, id).stage != :published {
    fail calls.not_found("This award has no published count.")
  }

  saved = db.counts.get(id) else panic("the rules give a published award a count")
  ballots = counted_ballots(db, id, saved.works)
  mine = catalog.picks(own_stories(db, user, id), catalog.work_numbers(db, id, saved.works))
  Published { saved, ballots, mine }
}

fn all_ballots(db: State, id: Str) -> List<List<Story>> {
  claim result == papers(db, id)

  award_rows.walk(db.ballots, id).map(((_, stored)) => {
    copy (stored.read(private_rows.read_as(stored.owner))
      else panic("an owner can read a row")).stories
  })
}

// ## What the claims mean

// The stories on each of an award's saved ballots, as they were written.
pub spec fn papers(db: State, id: Str) -> [[Story]] {
  rows_of(db.ballots, id).map(row => stories_in(row.1))
}

pub spec fn stories_in(stored: Private<Ballot>) -> [Story] {
  stored.read(private_rows.read_as(stored.owner))?.stories else []
}

pub spec fn was_written(story: Story, papers: [[Story]]) -> Bool {
  papers.any(paper => paper.has(story))
}

// Whether these are all the spellings on the papers and no others, each once, in alphabetical order.
pub spec fn is_list_of(stories: [Story], papers: [[Story]]) -> Bool {
  (every story: Story { stories.has(story) == was_written(story, papers) })
    and every j in 0..stories.size { every i in 0..j { stories[i].sort_key() < stories[j].sort_key() } }
}

// So the list says which spellings were written, and keeps no trace of how often, when or by whom.
pub proof fn only_one_list(a: [Story], b: [Story], a_papers: [[Story]], b_papers: [[Story]]) {
  require is_list_of(a, a_papers), is_list_of(b, b_papers)
  require every story: Story { was_written(story, a_papers) == was_written(story, b_papers) }
  claim a == b

  same_members_sorted(a, b, (first, second) => first.sort_key() < second.sort_key())
}
