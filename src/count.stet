// The count, which removes one work in each round. Works are numbered by lot beforehand, and the
// lower number loses a dead heat.
import ./tally { Picks, Score, points_of, scores, times_named }

// The two works with the fewest points. The rival is the one that stays.
pub data Round { leaver: Size, rival: Size }

pub fn run(ballots: [Picks], work_count: Size, places: Size) -> List<Round> {
  require places >= 1

  // Publishing is the only road to a shortlist, so the count has to finish on any ballots.
  claim never panics
  claim terminates

  // The shortlist fills its places, unless too few works were named.
  claim count_in(still_in(work_count, result)) == min(places, work_count)

  // Each round is decided by a fresh tally of the works that survived the rounds before it.
  claim is_count(result, ballots, work_count, places)

  // However thinly its readers spread their points, a work never leaves if it's on more ballots
  // than any other.
  claim every round in result { not is_favorite(round.leaver, ballots, work_count) }

  var rounds = List<Round>(), is_in = List.filled(work_count, true)
  while work_count - rounds.size > places {
    invariant is_in == still_in(work_count, rounds)
    invariant count_in(is_in) == work_count - rounds.size
    invariant work_count - rounds.size >= min(places, work_count)
    invariant every i in 0..rounds.size {
      is_round(rounds[i], ballots, still_in(work_count, rounds[..i]))
    }

    invariant every round in rounds { not is_favorite(round.leaver, ballots, work_count) }

    next = decide_round(ballots, is_in)
    is_in[next.leaver] = false
    rounds.push(next)
  }

  rounds
}

// Says of each work whether it's still in after these rounds.
pub fn survivors(work_count: Size, rounds: [Round]) -> List<Bool> {
  claim result == still_in(work_count, rounds)

  gone = Set.of(rounds.map(round => round.leaver))
  List.filled_by(work_count, work => not gone.has(work))
}

// Whether the last of these rounds needed the lot, since its leaver was level with another work.
pub fn ends_in_dead_heat(ballots: [Picks], work_count: Size, rounds: [Round]) -> Bool {
  claim result == was_dead_heat(ballots, work_count, rounds)

  last = rounds.last() else return false
  is_in = survivors(work_count, rounds[..rounds.size - 1])
  is_level(last.leaver, scores(ballots, is_in), is_in)
}

// Returns the numbers, from 1, of the rounds that needed the lot. It runs whenever a shortlist is
// read, so it carries one tally from round to round.
pub fn rounds_by_lot(ballots: [Picks], work_count: Size, rounds: [Round]) -> List<Int> {
  claim result == dead_heats(ballots, work_count, rounds)

  var is_in = List.filled(work_count, true), totals = scores(ballots, is_in), found = List<Int>()
  for done, round in rounds {
    invariant is_in == still_in(work_count, rounds[..done])
    invariant tally.is_tally(totals, ballots, is_in)
    invariant found == range_list(1, done + 1)
      .filter(number => was_dead_heat(ballots, work_count, rounds[..number]))

    proof one_more_round(ballots, work_count, rounds, done)
    if is_level(round.leaver, totals, is_in) { found.push(done + 1) }
    tally.remove_work(edit totals, edit is_in, round.leaver, ballots)
  }

  found
}

fn is_level(leaver: Size, totals: [Score], is_in: [Bool]) -> Bool {
  proved require totals.size == is_in.size
  claim is_in.get(leaver) == true
  claim result == any other in 0..totals.size {
    other != leaver and is_in[other] and totals[other] == totals[leaver]
  }

  if not is_in[leaver] { panic("a work only leaves once") }
  for work, score in totals {
    if work != leaver and is_in[work] and score == totals[leaver] { return true }
  }

  false
}

fn decide_round(ballots: [Picks], is_in: [Bool]) -> Round {
  proved require count_in(is_in) >= 2
  claim never panics
  claim is_round(result, ballots, is_in)

  totals = scores(ballots, is_in)
  lowest = find_lowest(totals, is_in, apart_from: none) else panic("a round has two works")
  second = find_lowest(totals, is_in, apart_from: lowest) else panic("a round has two works")
  if totals[second].ballots < totals[lowest].ballots {
    Round { leaver: second, rival: lowest }
  } else {
    Round { leaver: lowest, rival: second }
  }
}

// Returns the surviving work with the fewest points, then the fewest ballots, then the lowest lot.
fn find_lowest(totals: [Score], is_in: [Bool], apart_from: Size?) -> Size? {
  proved require totals.size == is_in.size
  claim if result is none {
    every work in 0..is_in.size { not is_in[work] or apart_from == work }
  }

  claim if result is some(found) {
    found < is_in.size and is_in[found] and apart_from != found and every work in 0..is_in.size {
      if is_in[work] and apart_from != work {
        (totals[found].points, totals[found].ballots, found)
          <= (totals[work].points, totals[work].ballots, work)
      }
    }
  }

  var lowest: Size? = none
  for work, score in totals {
    if not is_in[work] or apart_from == work { continue }
    if lowest is some(found) and not is_below(score, totals[found]) { continue }
    lowest = work
  }

  lowest
}

fn is_below(a: Score, b: Score) -> Bool { (a.points, a.ballots) < (b.points, b.ballots) }

// ## What the claims mean

// Whether these rounds are the count of these ballots, from its first round to its last.
pub spec fn is_count(rounds: [Round], ballots: [[Size]], work_count: Size, places: Size) -> Bool {
  count_in(still_in(work_count, rounds)) == min(places, work_count)
    and rounds.size == max(0, work_count - places)
    and every i in 0..rounds.size {
      is_round(rounds[i], ballots, still_in(work_count, rounds[..i]))
    }
}

// The ballots and the lot leave no choice, so a list of rounds that passes `is_count` is the count.
pub proof fn only_one_count(a: [Round], b: [Round], ballots: [[Size]], works: Size, places: Size) {
  require is_count(a, ballots, works, places), is_count(b, ballots, works, places)
  claim a == b

  prove every done in 0..=a.size { a[..done] == b[..done] }
}

// The order of the ballots makes no difference.
pub proof fn same_count(rounds: [Round], a: [[Size]], b: [[Size]], works: Size, places: Size) {
  require is_permutation(a, b), is_count(rounds, a, works, places)
  claim is_count(rounds, b, works, places)

  prove every i in 0..rounds.size { is_round(rounds[i], b, still_in(works, rounds[..i])) } by {
    tally.order_is_ignored(a, b, still_in(works, rounds[..i]))
  }
}

pub spec fn is_round(round: Round, ballots: [[Size]], is_in: [Bool]) -> Bool {
  is_fair(round, ballots, is_in) and settles_ties(round, ballots, is_in)
}

// Of the two surviving works with the fewest points, the one on fewer ballots leaves.
spec fn is_fair(round: Round, ballots: [[Size]], is_in: [Bool]) -> Bool {
  Round { leaver, rival } = round
  leaver != rival
    and is_in.get(leaver) == true
    and is_in.get(rival) == true
    and times_named(leaver, ballots) <= times_named(rival, ballots)
    and every other in 0..is_in.size {
      if is_in[other] and other != leaver and other != rival {
        points_of(other, ballots, is_in)
          >= max(points_of(leaver, ballots, is_in), points_of(rival, ballots, is_in))
      }
    }
}

// Among works with equal points, those on fewer ballots are lower, and then those with lower lots.
// If the lowest two are on equally many ballots, the lower one leaves.
spec fn settles_ties(round: Round, ballots: [[Size]], is_in: [Bool]) -> Bool {
  (leaver, rival) = (rank(round.leaver, ballots, is_in), rank(round.rival, ballots, is_in))
  (times_named(round.leaver, ballots) < times_named(round.rival, ballots) or leaver < rival)
    and every other in 0..is_in.size {
      if is_in[other] and other != round.leaver and other != round.rival {
        leaver < rank(other, ballots, is_in) and rival < rank(other, ballots, is_in)
      }
    }
}

spec fn rank(work: Size, ballots: [[Size]], is_in: [Bool]) -> (Int, Int, Int) {
  (points_of(work, ballots, is_in), times_named(work, ballots), work)
}

// Whether the last round's leaver was level with another survivor, on both points and ballots.
pub spec fn was_dead_heat(ballots: [[Size]], work_count: Size, rounds: [Round]) -> Bool {
  last = rounds.last() else return false
  has_equal(last.leaver, ballots, still_in(work_count, rounds[..rounds.size - 1]))
}

pub spec fn has_equal(work: Size, ballots: [[Size]], is_in: [Bool]) -> Bool {
  any other in 0..is_in.size {
    other != work
      and is_in[other]
      and points_of(other, ballots, is_in) == points_of(work, ballots, is_in)
      and times_named(other, ballots) == times_named(work, ballots)
  }
}

pub proof fn same_dead_heat(a: [[Size]], b: [[Size]], work_count: Size, rounds: [Round]) {
  require is_permutation(a, b)
  claim was_dead_heat(a, work_count, rounds) == was_dead_heat(b, work_count, rounds)

  if not rounds.is_empty() {
    tally.order_is_ignored(a, b, still_in(work_count, rounds[..rounds.size - 1]))
  }
}

// The number of each round that was a dead heat, in order.
pub spec fn dead_heats(ballots: [[Size]], work_count: Size, rounds: [Round]) -> [Int] {
  range_list(1, rounds.size + 1)
    .filter(number => was_dead_heat(ballots, work_count, rounds[..number]))
}

pub proof fn one_more_round(ballots: [[Size]], work_count: Size, rounds: [Round], done: Size) {
  require done < rounds.size

  spec earlier = dead_heats(ballots, work_count, rounds[..done])
  spec needed_lot = has_equal(rounds[done].leaver, ballots, still_in(work_count, rounds[..done]))
  claim dead_heats(ballots, work_count, rounds[..done + 1])
    == (if needed_lot { earlier + [done + 1] } else { earlier })

  prove rounds[..done + 1][..done] == rounds[..done]
  prove every number in 1..=done + 1 { rounds[..done + 1][..number] == rounds[..number] }
  prove every number in 1..=done { rounds[..done][..number] == rounds[..number] }
  filter_same(
    range_list(1, done + 1),
    number => was_dead_heat(ballots, work_count, rounds[..done][..number]),
    number => was_dead_heat(ballots, work_count, rounds[..done + 1][..number]),
  )
}

pub proof fn same_dead_heats(a: [[Size]], b: [[Size]], work_count: Size, rounds: [Round]) {
  require is_permutation(a, b)
  claim dead_heats(a, work_count, rounds) == dead_heats(b, work_count, rounds)

  prove every number in 1..=rounds.size {
    was_dead_heat(a, work_count, rounds[..number]) == was_dead_heat(b, work_count, rounds[..number])
  } by {
    same_dead_heat(a, b, work_count, rounds[..number])
  }
}

spec fn is_favorite(work: Size, ballots: [Picks], work_count: Size) -> Bool {
  every other in 0..work_count {
    other == work or times_named(other, ballots) < times_named(work, ballots)
  }
}

pub spec fn still_in(work_count: Size, rounds: [Round]) -> [Bool] {
  range_list(0, work_count).map(work => not rounds.any(round => round.leaver == work))
}

pub spec fn count_in(is_in: [Bool]) -> Int { is_in.count(is_still_in => is_still_in) }
