// One round of a published count. Its figures come from the same tally that decided it.
import calls
import server/backend { User }
import ../share/points { one_point }
import ../share/story { Story }
import ./access
import ./count { survivors }
import ./meaning { all_picks, own_picks }
import ./state { Count, State }
import ./tally { live_count, points_of, scores, times_named }

// `gained` is the part of its points that came from the last round's leaver.
pub data Standing { name: Story, lot: Int, points: Int, gained: Int, ballots: Int, is_mine: Bool }

pub data Duel { leaver: Standing, rival: Standing, needed_lot: Bool }

// The standings have the most points first. There's no duel once the shortlist remains.
pub data ShownRound {
  number: Int,
  round_count: Int,
  live_ballots: Int,
  spent_ballots: Int,
  standings: List<Standing>,
  duel: Duel?,
}

// Rounds are numbered from 1, and the number after the last gives the final standings.
export query show(user: User, db: State, id: Text, number: Int) -> ShownRound {
  claim succeeds
    == (db.awards.row(id)?.stage == :published
      and db.counts.row(id) is some(saved)
      and 1 <= number <= saved.rounds.size + 1)

  // Every figure is that of the saved ballots, after the saved rounds before this one.
  claim if succeeds {
    db.counts.row(id) is some(saved)
      and is_shown(result, number, saved, all_picks(db, id), own_picks(db, id, user.id))
  }

  // A member who adds up the table finds one point for each live ballot.
  claim if succeeds {
    result.standings.sum(work => work.points) == one_point * result.live_ballots
  }

  published = access.published(db, user, id)
  if not (1 <= number <= published.saved.rounds.size + 1) {
    fail calls.not_found("There's no such round.")
  }

  shown = round_of(published, number)
  proof {
    (saved, picks) = (published.saved, all_picks(db, id))
    tally.order_is_ignored(published.ballots, picks, in_after(saved, number - 1))
    tally.order_is_ignored(published.ballots, picks, in_after(saved, max(0, number - 2)))
    count.same_dead_heat(
      published.ballots,
      picks,
      saved.works.size,
      saved.rounds[..min(number, saved.rounds.size)],
    )
  }

  shown
}

fn round_of(published: access.Published, number: Int) -> ShownRound {
  require 1 <= number <= published.saved.rounds.size + 1
  claim is_shown(result, number, published.saved, published.ballots, published.mine)
  claim result.standings.sum(work => work.points) == one_point * result.live_ballots

  (saved, ballots) = (published.saved, published.ballots[..])
  is_in = survivors(saved.works.size, saved.rounds[..number - 1])
  live_ballots = ballots.count(ballot => not tally.surviving(ballot, is_in).is_empty())
  prove live_ballots == live_count(ballots, is_in)
  standings = standings_after(published, number - 1)
  duel = saved.rounds.get(number - 1).map(round => Duel {
    leaver: standings[round.leaver],
    rival: standings[round.rival],
    needed_lot: count.ends_in_dead_heat(ballots, saved.works.size, saved.rounds[..number]),
  })

  ShownRound {
    number,
    round_count: saved.rounds.size,
    live_ballots,
    spent_ballots: ballots.size - live_ballots,
    standings: table_of(standings, is_in),
    duel,
  }
}

// Returns every work by its number, including those that have left.
fn standings_after(published: access.Published, done: Size) -> List<Standing> {
  require done <= published.saved.rounds.size
  claim result.size == published.saved.works.size
  claim every work, standing in result {
    standing.lot == work + 1
      and is_standing(standing, done, published.saved, published.ballots, published.mine)
  }

  claim result.sum(work => work.points)
    == one_point * live_count(published.ballots, in_after(published.saved, done))
  claim every work, standing in result {
    in_after(published.saved, done)[work] or standing.points == 0
  }

  (names, rounds) = (published.saved.works[..], published.saved.rounds[..])
  now = scores(published.ballots, survivors(names.size, rounds[..done]))
  before = scores(published.ballots, survivors(names.size, rounds[..max(0, done - 1)]))
  List.filled_by(names.size, work => Standing {
    name: names[work],
    lot: work + 1,
    points: now[work].points,
    gained: now[work].points - before[work].points,
    ballots: now[work].ballots,
    is_mine: published.mine.has(work),
  })
}

fn table_of(standings: [Standing], is_in: [Bool]) -> List<Standing> {
  proved require standings.size == is_in.size
  proved require every work, standing in standings {
    standing.lot == work + 1 and (is_in[work] or standing.points == 0)
  }

  claim lists_survivors(result, is_in)
  claim every standing in result { standings.has(standing) }
  claim result.sum(work => work.points) == standings.sum(work => work.points)

  standings
    .filter(work => is_in[work.lot - 1])
    .sorted_by(work => (-work.points, -work.ballots, -work.lot))
}

// ## What the claims mean

spec fn is_shown(
  shown: ShownRound,
  number: Int,
  saved: Count,
  ballots: [[Size]],
  mine: [Size],
) -> Bool {
  require 1 <= number <= saved.rounds.size + 1

  done = number - 1
  shown.number == number
    and shown.round_count == saved.rounds.size
    and shown.live_ballots == live_count(ballots, in_after(saved, done))
    and shown.spent_ballots == ballots.size - shown.live_ballots
    and lists_survivors(shown.standings, in_after(saved, done))
    and shown.standings.all(standing => is_standing(standing, done, saved, ballots, mine))
    and match (shown.duel, saved.rounds.get(done)) {
      (none, none) => true
      (some(duel), some(round)) => duel.leaver.lot == round.leaver + 1
        and duel.rival.lot == round.rival + 1
        and is_standing(duel.leaver, done, saved, ballots, mine)
        and is_standing(duel.rival, done, saved, ballots, mine)
        and duel.needed_lot
          == count.was_dead_heat(ballots, saved.works.size, saved.rounds[..number])
      else => false
    }
}

// Whether each surviving work has one row, and they go down by points, then ballots, then lot.
spec fn lists_survivors(rows: [Standing], is_in: [Bool]) -> Bool {
  rows.all_distinct(row => row.lot)
    and rows.all(row => is_in.get(row.lot - 1) == true)
    and (every work in 0..is_in.size {
      if is_in[work] { rows.any(row => row.lot == work + 1) }
    })
    and every i in 1..rows.size {
      (rows[i - 1].points, rows[i - 1].ballots, rows[i - 1].lot)
        >= (rows[i].points, rows[i].ballots, rows[i].lot)
    }
}

// Whether these are the figures of the work with this lot, once `done` rounds are over.
spec fn is_standing(
  standing: Standing,
  done: Int,
  saved: Count,
  ballots: [[Size]],
  mine: [Size],
) -> Bool {
  require 0 <= done <= saved.rounds.size

  work = Size.of(standing.lot - 1) else return false
  (is_in, was_in) = (in_after(saved, done), in_after(saved, max(0, done - 1)))
  saved.works.get(work) == standing.name
    and standing.points == points_of(work, ballots, is_in)
    and standing.gained == points_of(work, ballots, is_in) - points_of(work, ballots, was_in)
    and standing.ballots == (if is_in.get(work) == true { times_named(work, ballots) } else { 0 })
    and standing.is_mine == mine.has(work)
}

spec fn in_after(saved: Count, done: Int) -> [Bool] {
  require 0 <= done <= saved.rounds.size

  count.still_in(saved.works.size, saved.rounds[..done])
}
