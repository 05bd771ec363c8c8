// Proves that replies don't give ballots away, or rulings before their time. Each function asks the
// same thing of two states that differ only in those, and compares the answers, including refusals.
// Nothing calls them.
import calls { Seen }
import server/backend { Now, Staff, User }
import server/private_rows { Private }
import ../share/award { Status }
import ../share/story { Story }
import ./awards
import ./ballots
import ./desk
import ./meaning { listed, papers, reminders_of, was_written, written }
import ./reminders
import ./results
import ./rounds
import ./state { Ballot, State }

// Whatever is put in any ballot, the desk shows the same. So it tells the clerk nothing about the
// ballots, beyond the list of spellings that was made when nominations closed.
pub fn desk_hides_ballots(
  edit db: State,
  clerk: Staff,
  id: Text,
  key: (Text, Text),
  ballot: Private<Ballot>,
) -> ProofOnly<Bool> fails nothing {
  claim result

  before = reply_to(() => desk.show(clerk, db, id))
  db.ballots.put(key, ballot)
  after = reply_to(() => desk.show(clerk, db, id))
  proof_only(identical(before, after))
}

// Closing nominations leads to the same desk from any ballots that have the same spellings among
// them, however many ballots there are, and whoever wrote what.
pub fn closing_hides_ballots(
  edit db: State,
  edit other: State,
  clerk: Staff,
  id: Text,
  seen: Seen<Status>,
) -> ProofOnly<Bool> fails nothing {
  proved require identical(other, State { ..db, ballots: other.ballots })
  proved require listed(db, id).is_empty()
  proved require every story: Story {
    was_written(story, papers(db, id)) == was_written(story, papers(other, id))
  }

  claim result

  first = reply_to(() => {
    desk.close_nominations(clerk, edit db, id, seen)
    desk.show(clerk, db, id)
  })

  second = reply_to(() => {
    desk.close_nominations(clerk, edit other, id, seen)
    desk.show(clerk, other, id)
  })

  proof if first is :shown(_) {
    spec (a, b) = (listed(db, id), listed(other, id))
    meaning.only_one_list(written(a), written(b), papers(db, id), papers(other, id))
    prove a == b
  }

  proof_only(identical(first, second))
}

// Until an award is published, its list of reminders only says when each was sent. It's the same
// whatever the ballots hold, and however many members each went to.
pub fn reminders_hide_ballots(db: State, other: State, clerk: Staff, id: Text) -> ProofOnly<Bool>
    fails nothing {
  proved require are_alike_to_clerk(db, other, id)
  proved require db.awards.row(id)?.stage != :published
  claim result

  first = reply_to(() => reminders.list(clerk, db, id))
  second = reply_to(() => reminders.list(clerk, other, id))
  proof_only(identical(first, second))
}

// Whether the two differ only in their ballots, and in what this award's reminders have of those.
spec fn are_alike_to_clerk(db: State, other: State, id: Str) -> Bool {
  identical(other, State { ..db, ballots: other.ballots, reminders: other.reminders })
    and reminders_of(db, id).map(it => it.sent_at) == reminders_of(other, id).map(it => it.sent_at)
}

// Until an award is published, nothing that I read about it depends on anyone else's ballots, or
// even on how many there are. Nor does it depend on the clerk's merges, rulings and reminders.
pub fn awards_hide_ballots(
  db: State,
  other: State,
  me: User,
  now: Now,
  id: Text,
  round: Int,
) -> ProofOnly<Bool> fails nothing {
  proved require identical(other, State {
    ..db,
    ballots: other.ballots,
    spellings: other.spellings,
    reminders: other.reminders,
  })

  proved require identical(other.ballots.row((id, me.id)), db.ballots.row((id, me.id)))
  proved require db.awards.row(id)?.stage != :published
  claim result

  award_list =
    (reply_to(() => awards.list(me, db, now)), reply_to(() => awards.list(me, other, now)))
  award =
    (reply_to(() => awards.one(me, db, now, id)), reply_to(() => awards.one(me, other, now, id)))
  ballot = (reply_to(() => ballots.mine(me, db, id)), reply_to(() => ballots.mine(me, other, id)))
  outcome =
    (reply_to(() => results.outcome(me, db, id)), reply_to(() => results.outcome(me, other, id)))
  standings = (
    reply_to(() => rounds.show(me, db, id, round)),
    reply_to(() => rounds.show(me, other, id, round)),
  )
  changes = (
    reply_to(() => results.has_withdrawals(me, db, id)),
    reply_to(() => results.has_withdrawals(me, other, id)),
  )
  proof_only(
    identical(award_list.0, award_list.1)
      and identical(award.0, award.1)
      and identical(ballot.0, ballot.1)
      and identical(outcome.0, outcome.1)
      and identical(standings.0, standings.1)
      and identical(changes.0, changes.1)
  )
}

type Reply<T, E> = shown(T) | refused(E)

fn reply_to<T, E>(query: fn() -> T fails E) -> Reply<T, E> {
  :shown(query() catch refusal { return :refused(refusal) })
}
