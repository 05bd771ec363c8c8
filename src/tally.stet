// Adds up the ballots for one round. A work is known by its number, and `is_in[work]` says whether
// it has survived so far.
import ../share/award { max_ballot_size }
import ../share/points { one_point, share_among }

// The works that one ballot names. A work is here twice if two of its spellings were.
pub type Picks = List<Size> where it.size <= max_ballot_size

// `points` is in parts of a point, and `ballots` is how many ballots the work is on.
pub data Score { points: Int = 0, ballots: Int = 0 }

// Returns each work's score, by its number.
pub fn scores(ballots: [Picks], is_in: [Bool]) -> List<Score> {
  claim result.size == is_in.size

  // Every ballot with a surviving work gives exactly one point.
  claim total_points(result) == one_point * ballots.count(ballot => is_live(ballot, is_in))

  // A work has an equal share from each ballot that names it, and counts each such ballot once.
  claim every work in 0..is_in.size {
    result[work].points == points_of(work, ballots, is_in)
      and result[work].ballots == ballots.count(ballot => is_in[work] and ballot.has(work))
  }

  var totals = List.filled(is_in.size, Score {})
  for done, next in ballots {
    invariant totals.size == is_in.size
    invariant total_points(totals)
      == one_point * ballots[..done].count(ballot => is_live(ballot, is_in))
    invariant every work in 0..is_in.size {
      totals[work].points == ballots[..done].sum(ballot => share_for(work, ballot, is_in))
    }

    invariant every work in 0..is_in.size {
      totals[work].ballots == ballots[..done].count(ballot => is_in[work] and ballot.has(work))
    }

    divide_point(edit totals, surviving(next, is_in))
  }

  totals
}

spec fn total_points(totals: [Score]) -> Int { totals.sum(score => score.points) }

spec fn is_live(ballot: Picks, is_in: [Bool]) -> Bool { not surviving(ballot, is_in).is_empty() }

pub spec fn points_of(work: Size, ballots: [Picks], is_in: [Bool]) -> Int {
  ballots.sum(ballot => share_for(work, ballot, is_in))
}

spec fn share_for(work: Size, ballot: Picks, is_in: [Bool]) -> Int {
  left = surviving(ballot, is_in)
  if left.has(work) { one_point / left.size } else { 0 }
}

spec fn has_no_repeats(works: [Size]) -> Bool {
  every i in 0..works.size {
    every j in 0..i { works[i] != works[j] }
  }
}

// Returns the ballot's surviving works, each of them once.
pub fn surviving(ballot: Picks, is_in: [Bool]) -> List<Size> {
  claim every work in result { ballot.has(work) and work < is_in.size and is_in[work] }
  claim every work in ballot {
    if work < is_in.size and is_in[work] { result.has(work) }
  }

  claim has_no_repeats(result) and result.size <= ballot.size

  var found = List<Size>()
  for work in ballot {
    if work < is_in.size and is_in[work] and not found.has(work) { found.push(work) }
  }

  found
}

fn divide_point(edit totals: List<Score>, works: [Size]) {
  proved require works.size <= max_ballot_size and has_no_repeats(works)
  claim totals.size == old totals.size
  claim total_points(totals)
    == total_points(old totals) + (if works.is_empty() { 0 } else { one_point })
  claim every work in 0..totals.size {
    has_gained((old totals)[work], totals[work], works.has(work), works.size)
  }

  if works.is_empty() { return }
  share = share_among(works.size)
  for done, next in works {
    invariant totals.size == old totals.size
    invariant total_points(totals) == total_points(old totals) + done * share
    invariant every work in 0..totals.size {
      has_gained((old totals)[work], totals[work], works[..done].has(work), works.size)
    }

    totals[next] = Score { points: totals[next].points + share, ballots: totals[next].ballots + 1 }
  }
}

spec fn has_gained(before: Score, after: Score, is_named: Bool, among: Int) -> Bool {
  if not is_named { return after == before }
  among > 0
    and after.points == before.points + one_point / among
    and after.ballots == before.ballots + 1
}
