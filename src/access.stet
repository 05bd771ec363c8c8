// Who may do what. Queries and mutations get their rows from these functions, and don't test the
// user themselves. Those that are only for clerks take a `Staff`.
import calls
import server/backend { User }
import server/private_rows
import ../share/story { Story }
import ./state { Award, State }

// Every member may read every award.
pub fn award(db: State, id: Str) -> Award {
  db.awards.get(id) else fail calls.not_found("There's no such award.")
}

// Returns the award if its ballots can still change.
pub fn award_taking_ballots(db: State, id: Str, now: Moment) -> Award {
  saved = award(db, id)
  if not saved.is_open_at(now) {
    fail calls.invalid("Nominations for this award have closed.")
  }

  saved
}

// ## Ballots
// A query or a mutation can only look inside a ballot by these functions, as main.stet claims.

pub fn own_stories(db: State, user: User, id: Str) -> List<Story> {
  claim before private_rows.read_as(owner) { owner == user.id }

  stored = db.ballots.get((id, user.id)) else return []
  stored.read(private_rows.read_as(user.id))?.stories else []
}
