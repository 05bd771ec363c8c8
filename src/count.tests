fn leavers(ballots: [Picks], work_count: Size, places: Size) -> List<Size> {
  run(ballots, work_count, places).map(round => round.leaver)
}

test "the work with the fewest points stays if it's on more ballots" {
  // Works 0, 1 and 2 have 2/3 of a point each, and work 3 has a whole one. Once 0 has left, all are
  // level on points, and 3 is on the fewest ballots.
  expect leavers([[0, 1, 2], [0, 1, 2], [3]], 4, 2) == [0, 3]

  // Work 0 has 2/3 of a point from two ballots, and work 3 has a whole point from one.
  expect run([[0, 1, 2], [0, 1, 2], [1], [2], [3]], 4, 3) == [Round { leaver: 3, rival: 0 }]
}

test "a bloc that would sweep a plain count gets one place of three" {
  var ballots: List<Picks> = [[3], [3], [3], [4], [4], [4]]
  for _ in 0..4 { ballots.push([0, 1, 2]) }
  expect leavers(ballots, 5, 3) == [0, 1]

  // The page that explains the count gives these figures, which are in thirds of a point here.
  rounds = run(ballots, 5, 3)
  for done, thirds in [[4, 4, 4, 9, 9], [0, 6, 6, 9, 9], [0, 0, 12, 9, 9]] {
    expect scores(ballots, survivors(5, rounds[..done])).map(score => score.points)
      == thirds.map(count => count * 840)
  }
}

test "on equally many ballots, points decide, and then the lot" {
  expect leavers([[0], [1, 2], [2]], 3, 2) == [1]
  expect leavers([[2], [1], [0]], 3, 1) == [0, 1]
}

test "with no more works than places, there are no rounds" {
  expect leavers([], 0, 5).is_empty() and leavers([[0, 1]], 2, each(2, 3)).is_empty()
}

type SmallWork = Int where 0 <= it < 7

test "the count matches a slow one that strikes each leaver from the papers" (
  named: List<List<SmallWork>>,
  extra_places: SmallWork,
) {
  ballots = ballots_from(named)
  expect leavers(ballots, 7, extra_places + 1) == slow_leavers(ballots, extra_places + 1)
}

fn ballots_from(named: [List<SmallWork>]) -> List<Picks> {
  named.map(works => {
    picks = works[..min(works.size, 10)].map(work => Size(work))
    Picks.of(picks) else panic("ten works fit")
  })
}

// Reversing the lot reverses every tie, so it shows which rounds the lot really decided.
test "a round is said to need the lot just when another lot would remove another work" (
  named: List<List<SmallWork>>,
) {
  ballots = ballots_from(named)
  reversed = ballots_from(named.map(works => works.map(work => SmallWork(6 - work))))
  rounds = run(ballots, 7, 1)
  by_lot = rounds_by_lot(ballots, 7, rounds)
  for done, round in rounds {
    other_leaver = 6 - decide_round(reversed, survivors(7, rounds[..done]).reversed()).leaver
    expect ends_in_dead_heat(ballots, 7, rounds[..done + 1]) == (other_leaver != round.leaver)
    expect by_lot.has(done + 1) == (other_leaver != round.leaver)
  }
}

// This has a unit of its own, 7!, so it shares no arithmetic with the real count.
fn slow_leavers(ballots: [Picks], places: Size) -> List<Size> {
  var left = List.filled_by(7, work => Size(work)), gone = List<Size>()
  while left.size > places {
    papers = ballots.map(ballot => left.filter(work => ballot.has(work)))
    standings = left.map(work => {
      naming = papers.filter(paper => paper.has(work))
      (naming.sum(paper => 5040 / paper.size), naming.size, work)
    })

    lowest_two = standings.sorted()[..2].map(((points, on, work)) => (on, points, work))
    leaver = lowest_two.sorted()[0].2
    left.retain(work => work != leaver)
    gone.push(leaver)
  }

  gone
}
