// What became of each work in a published count.
import server/backend { User }
import ../share/story { Work }
import ./access
import ./catalog
import ./count
import ./state { State }
import ./tally

// `left_in` is a round's number, or none for a work on the shortlist. Only those still have points.
pub data Fate { work: Work, lot: Int, ballots: Int, points: Int, left_in: Int?, is_mine: Bool }

pub data Outcome {
  published_at: Moment,
  ballot_count: Int,
  round_count: Int,
  ended_by_lot: Bool,
  fates: List<Fate>,
}

// Returns none until the count is published. The works are in alphabetical order.
export query outcome(user: User, db: State, id: Text) -> Outcome? {
  if access.award(db, id).stage != :published { return none }
  access.Published { saved, ballots, mine } = access.published(db, user, id)
  (works, rounds) = (saved.works[..], saved.rounds[..])
  at_start = tally.scores(ballots, count.survivors(works.size, []))
  at_end = tally.scores(ballots, count.survivors(works.size, rounds))

  fates = catalog.works(db, id).map(work => {
    number = works.find(work.name) else panic("every work was counted")
    Fate {
      work,
      lot: number + 1,
      ballots: at_start[number].ballots,
      points: at_end[number].points,
      left_in: rounds.find_where(round => round.leaver == number).map(index => index + 1),
      is_mine: mine.has(number),
    }
  })

  Outcome {
    published_at: saved.published_at,
    ballot_count: ballots.size,
    round_count: rounds.size,
    ended_by_lot: count.ends_in_dead_heat(ballots, works.size, rounds),
    fates,
  }
}
