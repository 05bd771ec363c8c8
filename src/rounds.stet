// One round of a published count. Its figures come from the same tally that decided it.
import calls
import server/backend { User }
import ../share/story { Story }
import ./access
import ./count { Round, survivors }
import ./state { State }
import ./tally { scores }

// `gained` is the part of its points that came from the last round's leaver.
pub data Standing { name: Story, lot: Int, points: Int, gained: Int, ballots: Int, is_mine: Bool }

pub data Duel { leaver: Standing, rival: Standing, needed_lot: Bool }

// The standings have the most points first. There's no duel once the shortlist remains.
pub data ShownRound {
  number: Int,
  round_count: Int,
  live_ballots: Int,
  spent_ballots: Int,
  standings: List<Standing>,
  duel: Duel?,
}

// Rounds are numbered from 1, and the number after the last gives the final standings.
export query show(user: User, db: State, id: Text, number: Int) -> ShownRound {
  published = access.published(db, user, id)
  (saved, ballots) = (published.saved, published.ballots[..])
  if not (1 <= number <= saved.rounds.size + 1) { fail calls.not_found("There's no such round.") }

  earlier = saved.rounds[..number - 1]
  is_in = survivors(saved.works.size, earlier)
  live_ballots = ballots.count(ballot => not tally.surviving(ballot, is_in).is_empty())
  standings = standings_after(published, earlier)
  duel = saved.rounds.get(number - 1).map(round => Duel {
    leaver: standings[round.leaver],
    rival: standings[round.rival],
    needed_lot: count.ends_in_dead_heat(ballots, saved.works.size, saved.rounds[..number]),
  })

  ShownRound {
    number,
    round_count: saved.rounds.size,
    live_ballots,
    spent_ballots: ballots.size - live_ballots,
    standings: standings
      .filter(work => is_in[work.lot - 1])
      .sorted_by(work => (-work.points, -work.ballots, -work.lot)),
    duel,
  }
}

// Returns every work by its number, including those that have left.
fn standings_after(published: access.Published, rounds: [Round]) -> List<Standing> {
  names = published.saved.works
  now = scores(published.ballots, survivors(names.size, rounds))
  before = scores(published.ballots, survivors(names.size, rounds[..max(0, rounds.size - 1)]))
  List.filled_by(names.size, work => Standing {
    name: names[work],
    lot: work + 1,
    points: now[work].points,
    gained: now[work].points - before[work].points,
    ballots: now[work].ballots,
    is_mine: published.mine.has(work),
  })
}
