test "a point is shared equally, and a work that has left passes its share on" {
  ballots: List<Picks> = [[0, 1, 2], [0], [2]]
  expect scores(ballots, [true, true, true]).map(score => score.points) == [3360, 840, 3360]
  expect scores(ballots, [true, true, false]).map(score => score.points) == [3780, 1260, 0]
}

test "naming a work twice counts once" {
  half = Score { points: 1260, ballots: 1 }
  ballots: List<Picks> = [[0, 1, 0]]
  expect scores(ballots, [true, true]) == [half, half]
}

test "no fraction is lost from a ballot of any size" {
  size = each(1..=10)
  ballot = Picks.of(List.filled_by(size, work => Size(work))) else panic("ten works fit")
  expect scores([ballot], List.filled(size, true)).sum(score => score.points) == one_point
}
