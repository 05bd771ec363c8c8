// Adds up the ballots for one round. A work is known by its number, and `is_in[work]` says whether
// it has survived so far.
import ../share/award { max_ballot_size }
import ../share/points { one_point, share_among }

// The works that one ballot names. A work is here twice if two of its spellings were.
pub type Picks = List<Size> where it.size <= max_ballot_size

// `points` is in parts of a point, and `ballots` is how many ballots the work is on.
pub data Score { points: Int = 0, ballots: Int = 0 }

// Returns each work's score, by its number.
pub fn scores(ballots: [Picks], is_in: [Bool]) -> List<Score> {
  claim never panics
  claim terminates
  claim result.size == is_in.size

  // Every ballot with a surviving work gives exactly one point.
  claim total_points(result) == one_point * live_count(ballots, is_in)

  // A work has an equal share from each ballot that names it, and counts each such ballot once.
  claim every work in 0..is_in.size {
    result[work].points == points_of(work, ballots, is_in)
      and result[work].ballots == (if is_in[work] { times_named(work, ballots) } else { 0 })
  }

  var totals = List.filled(is_in.size, Score {})
  for done, next in ballots {
    invariant totals.size == is_in.size
    invariant total_points(totals) == one_point * live_count(ballots[..done], is_in)
    invariant every work in 0..is_in.size {
      totals[work].points == points_of(work, ballots[..done], is_in)
    }

    invariant every work in 0..is_in.size {
      totals[work].ballots == (if is_in[work] { times_named(work, ballots[..done]) } else { 0 })
    }

    divide_point(edit totals, surviving(next, is_in))
  }

  totals
}

// Takes a work out of a tally. Only the ballots that name it have to divide their points again.
pub fn remove_work(
  edit totals: List<Score>,
  edit is_in: List<Bool>,
  leaver: Size,
  ballots: [Picks],
) {
  proved require is_tally(totals, ballots, is_in) and is_in.get(leaver) == true
  claim is_in.size == old is_in.size
  claim every work in 0..is_in.size { is_in[work] == ((old is_in)[work] and work != leaver) }
  claim is_tally(totals, ballots, is_in)

  is_in[leaver] = false
  totals[leaver] = Score {}
  for done, ballot in ballots {
    invariant totals.size == is_in.size and totals[leaver] == Score {}
    invariant every work in 0..is_in.size {
      if work != leaver {
        totals[work].ballots == (old totals)[work].ballots
          and totals[work].points - (old totals)[work].points
            == points_of(work, ballots[..done], is_in) - points_of(work, ballots[..done], old is_in)
      }
    }

    proof one_work_fewer(ballot, old is_in, is_in, leaver)
    if ballot.has(leaver) {
      prove surviving(ballot, old is_in).size <= ballot.size
      pass_on_share(edit totals, surviving(ballot, is_in))
    }
  }
}

// Gives these works the share of one other work that was on their ballot.
fn pass_on_share(edit totals: List<Score>, heirs: [Size]) {
  proved require heirs.size < max_ballot_size and has_no_repeats(heirs)
  claim totals.size == old totals.size
  claim every work in 0..totals.size {
    has_inherited((old totals)[work], totals[work], heirs.has(work), heirs.size)
  }

  for heir in heirs {
    totals[heir].points += share_among(heirs.size) - share_among(heirs.size + 1)
  }
}

spec fn has_inherited(before: Score, after: Score, is_heir: Bool, heirs: Int) -> Bool {
  if not is_heir { return after == before }
  heirs > 0
    and after.points == before.points + one_point / heirs - one_point / (heirs + 1)
    and after.ballots == before.ballots
}

proof fn one_work_fewer(ballot: [Size], was_in: [Bool], is_in: [Bool], leaver: Size) {
  require is_in.size == was_in.size, was_in.get(leaver) == true
  require every work in 0..is_in.size { is_in[work] == (was_in[work] and work != leaver) }
  claim survivors_on(ballot, was_in) == survivors_on(ballot, is_in) + Int(ballot.has(leaver))

  works = range_list(0, is_in.size)
  if ballot.has(leaver) {
    count_differs_at(
      works,
      leaver,
      work => is_surviving_on(work, ballot, was_in),
      work => is_surviving_on(work, ballot, is_in),
    )
  }
}

// Returns the ballot's surviving works, each of them once.
pub fn surviving(ballot: Picks, is_in: [Bool]) -> List<Size> {
  claim every work in result { ballot.has(work) and work < is_in.size and is_in[work] }
  claim every work in ballot {
    if work < is_in.size and is_in[work] { result.has(work) }
  }

  claim has_no_repeats(result) and result.size <= ballot.size
  claim result.size == survivors_on(ballot, is_in)

  var found = List<Size>()
  for done, work in ballot {
    invariant found.size == survivors_on(ballot[..done], is_in)
    invariant every other: Size {
      found.has(other) == is_surviving_on(other, ballot[..done], is_in)
    }

    proof one_more_name(ballot, done, is_in)
    if work < is_in.size and is_in[work] and not found.has(work) { found.push(work) }
  }

  found
}

proof fn one_more_name(ballot: [Size], at: Size, is_in: [Bool]) {
  require at < ballot.size

  spec is_new = is_in.get(ballot[at]) == true and not ballot[..at].has(ballot[at])
  claim survivors_on(ballot[..at + 1], is_in) == survivors_on(ballot[..at], is_in) + Int(is_new)

  works = range_list(0, is_in.size)
  if is_new {
    count_differs_at(
      works,
      ballot[at],
      work => is_surviving_on(work, ballot[..at + 1], is_in),
      work => is_surviving_on(work, ballot[..at], is_in),
    )
  }
}

fn divide_point(edit totals: List<Score>, works: [Size]) {
  proved require works.size <= max_ballot_size and has_no_repeats(works)
  claim totals.size == old totals.size
  claim total_points(totals)
    == total_points(old totals) + (if works.is_empty() { 0 } else { one_point })
  claim every work in 0..totals.size {
    has_gained((old totals)[work], totals[work], works.has(work), works.size)
  }

  if works.is_empty() { return }
  share = share_among(works.size)
  for done, next in works {
    invariant totals.size == old totals.size
    invariant total_points(totals) == total_points(old totals) + done * share
    invariant every work in 0..totals.size {
      has_gained((old totals)[work], totals[work], works[..done].has(work), works.size)
    }

    totals[next] = Score { points: totals[next].points + share, ballots: totals[next].ballots + 1 }
  }
}

spec fn has_gained(before: Score, after: Score, is_named: Bool, among: Int) -> Bool {
  if not is_named { return after == before }
  among > 0
    and after.points == before.points + one_point / among
    and after.ballots == before.ballots + 1
}

// ## What the claims mean
// These look at a ballot only to ask whether it has a work, so naming one twice counts once.

pub spec fn is_tally(totals: [Score], ballots: [[Size]], is_in: [Bool]) -> Bool {
  totals.size == is_in.size and every work in 0..is_in.size {
    totals[work].points == points_of(work, ballots, is_in)
      and totals[work].ballots == (if is_in[work] { times_named(work, ballots) } else { 0 })
  }
}

spec fn total_points(totals: [Score]) -> Int { totals.sum(score => score.points) }

pub spec fn times_named(work: Size, ballots: [[Size]]) -> Int {
  ballots.count(ballot => ballot.has(work))
}

pub spec fn live_count(ballots: [[Size]], is_in: [Bool]) -> Int {
  ballots.count(ballot => survivors_on(ballot, is_in) > 0)
}

pub spec fn points_of(work: Size, ballots: [[Size]], is_in: [Bool]) -> Int {
  ballots.sum(ballot => share_for(work, ballot, is_in))
}

pub spec fn share_for(work: Size, ballot: [Size], is_in: [Bool]) -> Int {
  among = survivors_on(ballot, is_in)
  if among > 0 and is_surviving_on(work, ballot, is_in) { one_point / among } else { 0 }
}

pub spec fn survivors_on(ballot: [Size], is_in: [Bool]) -> Int {
  range_list(0, is_in.size).count(work => is_surviving_on(work, ballot, is_in))
}

pub spec fn is_surviving_on(work: Int, ballot: [Size], is_in: [Bool]) -> Bool {
  is_in.get(work) == true and ballot.any(named => named == work)
}

spec fn has_no_repeats(works: [Size]) -> Bool {
  every i in 0..works.size {
    every j in 0..i { works[i] != works[j] }
  }
}

pub proof fn repeats_count_once(a: [Size], b: [Size], is_in: [Bool], work: Size) {
  require every other: Size {
    if other < is_in.size { a.has(other) == b.has(other) }
  }

  claim share_for(work, a, is_in) == share_for(work, b, is_in)

  prove every other in 0..is_in.size {
    is_surviving_on(other, a, is_in) == is_surviving_on(other, b, is_in)
  }

  count_same(
    range_list(0, is_in.size),
    other => is_surviving_on(other, a, is_in),
    other => is_surviving_on(other, b, is_in),
  )
}

pub proof fn order_is_ignored(a: [[Size]], b: [[Size]], is_in: [Bool]) {
  require is_permutation(a, b)
  claim a.size == b.size and live_count(a, is_in) == live_count(b, is_in)
  claim every work: Size { times_named(work, a) == times_named(work, b) }
  claim every work: Size { points_of(work, a, is_in) == points_of(work, b, is_in) }
}
