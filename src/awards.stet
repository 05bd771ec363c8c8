// The circle's awards, which clerks open and every member can see.
import calls { Edit, Seen }
import server/backend { Now, Staff, Tx, User }
import ../share/award { Details, Stage, Status, Terms }
import ./access
import ./state { Award, State }

// `is_open` says whether ballots can still change, which ends at the deadline.
pub data ShownAward { key id: Text, details: Details, terms: Terms, stage: Stage, is_open: Bool }

fn shown(id: Str, saved: Award, now: Moment) -> ShownAward {
  Award { details, terms, stage } = saved
  ShownAward { id, details, terms, stage, is_open: saved.is_open_at(now) }
}

// Gives the newest awards first.
export query list(_user: User, db: State, now: Now) -> List<ShownAward> {
  db.awards.all().reversed().map(row => shown(row.key(), row.value(), now))
}

export query one(_user: User, db: State, now: Now, id: Text) -> ShownAward {
  shown(id, access.award(db, id), now)
}

export mutation open(
  _clerk: Staff,
  edit db: State,
  edit tx: Tx,
  details: Details,
  terms: Terms,
) -> Text {
  // An award has the terms that the clerk chose, and takes ballots from the start.
  claim if succeeds {
    db.awards.row(result) is some(award)
      and award.details == details
      and award.terms == terms
      and award.is_open_at(old tx.now)
  }

  check_deadline(details.deadline, tx.now)
  id = tx.new_id()
  db.awards.insert(id, Award { details, terms, stage: :nominating })
  id
}

export mutation update(
  _clerk: Staff,
  edit db: State,
  edit tx: Tx,
  id: Text,
  change: Edit<Details>,
) -> Details {
  saved = access.award_at(db, id, :nominating)
  details = change.over(saved.details)
  if details.deadline != saved.details.deadline { check_deadline(details.deadline, tx.now) }
  db.awards.put(id, Award { ..saved, details })
  details
}

// An award isn't deleted, so that members can see what became of it.
export mutation call_off(_clerk: Staff, edit db: State, id: Text, seen: Seen<Status>) {
  // It's only called off as the clerk saw it.
  claim if (old db).awards.row(id) is some(was) and db.awards.row(id) != was {
    seen.value.details == was.details and seen.value.stage == was.stage
  }

  saved = access.award(db, id)
  match saved.stage {
    :nominating | :merging => {
      seen.check_unchanged(saved.status())
      db.awards.put(id, Award { ..saved, stage: :called_off })
    }
    :published => fail calls.invalid("A published award can't be called off.")
    :called_off => {}
  }
}

fn check_deadline(deadline: Moment?, now: Moment) {
  if deadline is some(moment) and moment <= now {
    fail calls.invalid("That time has already passed.", field: "deadline")
  }
}
