// Who may do what. Queries and mutations get their rows from these functions, and don't test the
// user themselves. Those that are only for clerks take a `Staff`.
import calls
import ./state { Award, State }

// Every member may read every award.
pub fn award(db: State, id: Str) -> Award {
  db.awards.get(id) else fail calls.not_found("There's no such award.")
}
