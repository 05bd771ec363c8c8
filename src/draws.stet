// Proves that a shortlist owes nothing to the lot unless one of its rounds needed it. None of this
// runs. Another draw gives the works other numbers, and `moved[work]` is a work's number in that.
import ../share/story { Story }
import ./count { Round, dead_heats, has_equal, is_count, is_round, still_in }
import ./meaning { merged_papers }
import ./soundness { is_true_count }
import ./state { Count, Spelling }
import ./tally { is_surviving_on, points_of, share_for, survivors_on, times_named }

// If no round of one count needed the lot, any other count of those papers and merges has the same
// work leave in each round. So it ends with the same shortlist.
pub proof fn every_draw_agrees(
  saved: Count,
  other: Count,
  papers: [[Story]],
  spellings: [Spelling],
  places: Size,
) {
  require spellings.all_distinct(spelling => spelling.written)
  require is_true_count(saved, papers, spellings, places)
  require is_true_count(other, papers, spellings, places)

  spec ballots = merged_papers(papers, spellings, saved.works)

  require dead_heats(ballots, saved.works.size, saved.rounds).is_empty()

  claim other.rounds.size == saved.rounds.size
  claim every i, round in saved.rounds {
    other.works.get(other.rounds[i].leaver) == saved.works.get(round.leaver)
  }

  redrawn = merged_papers(papers, spellings, other.works)
  prove is_permutation(saved.works, other.works)
  moved = saved.works.map(name => meaning.place_of(name, other.works) else 0)
  prove every work, name in saved.works { other.works.get(moved[work]) == name }
  prove is_renumbering(moved)

  // In both counts, a ballot has a work just when the paper has one of its spellings.
  prove every paper in papers {
    every work in 0..moved.size {
      meaning.picks_of(paper, spellings, other.works).has(moved[work])
        == meaning.picks_of(paper, spellings, saved.works).has(work)
    }
  } by {
    meaning.picks_follow_merges(paper, spellings, saved.works, work)
    meaning.picks_follow_merges(paper, spellings, other.works, moved[work])
  }

  same_leavers(saved.rounds, other.rounds, ballots, redrawn, moved, places, saved.rounds.size)
}

spec fn is_renumbering(moved: [Size]) -> Bool {
  moved.all_distinct(work => work) and moved.all(work => work < moved.size) and every work: Size {
    if work < moved.size { moved.has(work) }
  }
}

spec fn is_redrawn(redrawn: [[Size]], ballots: [[Size]], moved: [Size]) -> Bool {
  redrawn.size == ballots.size and every i, ballot in ballots {
    every work in 0..moved.size { redrawn[i].has(moved[work]) == ballot.has(work) }
  }
}

spec fn has_same_survivors(other_in: [Bool], is_in: [Bool], moved: [Size]) -> Bool {
  is_in.size == moved.size
    and other_in.size == moved.size
    and every work in 0..moved.size { other_in.get(moved[work]) == is_in[work] }
}

spec fn has_same_scores(
  redrawn: [[Size]],
  ballots: [[Size]],
  other_in: [Bool],
  is_in: [Bool],
  moved: [Size],
) -> Bool {
  every work in 0..moved.size {
    points_of(moved[work], redrawn, other_in) == points_of(work, ballots, is_in)
      and times_named(moved[work], redrawn) == times_named(work, ballots)
  }
}

proof fn same_leavers(
  rounds: [Round],
  others: [Round],
  ballots: [[Size]],
  redrawn: [[Size]],
  moved: [Size],
  places: Size,
  done: Size,
) {
  require is_renumbering(moved), is_redrawn(redrawn, ballots, moved)
  require is_count(rounds, ballots, moved.size, places),
    is_count(others, redrawn, moved.size, places)
  require done <= rounds.size, dead_heats(ballots, moved.size, rounds[..done]).is_empty()
  claim every i in 0..done { moved.get(rounds[i].leaver) == others[i].leaver }

  if done == 0 { return }
  last = done - 1
  count.one_more_round(ballots, moved.size, rounds, last)
  same_leavers(rounds, others, ballots, redrawn, moved, places, last)
  (is_in, other_in) = (still_in(moved.size, rounds[..last]), still_in(moved.size, others[..last]))
  prove has_same_survivors(other_in, is_in, moved)
  same_scores(redrawn, ballots, other_in, is_in, moved)
  same_leaver(rounds[last], others[last], redrawn, ballots, other_in, is_in, moved)
}

// The lot only orders works that are level, so the leaver's score is the same on any draw. If no
// other work has that score, so is the leaver.
proof fn same_leaver(
  round: Round,
  other: Round,
  redrawn: [[Size]],
  ballots: [[Size]],
  other_in: [Bool],
  is_in: [Bool],
  moved: [Size],
) {
  require is_renumbering(moved), has_same_survivors(other_in, is_in, moved)
  require has_same_scores(redrawn, ballots, other_in, is_in, moved)
  require is_round(round, ballots, is_in), is_round(other, redrawn, other_in)
  require not has_equal(round.leaver, ballots, is_in)
  claim moved.get(round.leaver) == other.leaver

  prove moved.has(other.leaver) and moved.has(other.rival)
}

proof fn same_scores(
  redrawn: [[Size]],
  ballots: [[Size]],
  other_in: [Bool],
  is_in: [Bool],
  moved: [Size],
) {
  require is_renumbering(moved), is_redrawn(redrawn, ballots, moved)
  require has_same_survivors(other_in, is_in, moved)
  claim has_same_scores(redrawn, ballots, other_in, is_in, moved)

  if ballots.is_empty() { return }
  last = ballots.size - 1
  same_scores(redrawn[..last], ballots[..last], other_in, is_in, moved)
  same_shares(redrawn[last], ballots[last], other_in, is_in, moved)
}

proof fn same_shares(
  other: [Size],
  ballot: [Size],
  other_in: [Bool],
  is_in: [Bool],
  moved: [Size],
) {
  require is_renumbering(moved), has_same_survivors(other_in, is_in, moved)
  require every work in 0..moved.size { other.has(moved[work]) == ballot.has(work) }
  claim every work in 0..moved.size {
    share_for(moved[work], other, other_in) == share_for(work, ballot, is_in)
  }

  works = range_list(0, moved.size)
  numbers = works.map(work => Int(moved[work]))
  prove numbers.all_distinct(work => work)
  prove every i in 0..moved.size { numbers[i] == moved[i] and works[moved[i]] == moved[i] }
  prove every work in numbers { works.has(work) }
  prove every work in works { moved.has(Size(work)) and numbers.has(work) }
  prove is_permutation(numbers, works)
  prove every work in works {
    is_surviving_on(moved[work], other, other_in) == is_surviving_on(work, ballot, is_in)
  }

  prove survivors_on(ballot, is_in) == numbers.count(work => is_surviving_on(work, other, other_in))
}
