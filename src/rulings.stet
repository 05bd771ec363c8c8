// Proves that a work which is ruled out has no effect on the count. None of this runs.
import ../share/story { Story }
import ./count { is_count, is_round, still_in }
import ./meaning { is_eligible, is_unambiguous, merged_papers, number_of, picks_of }
import ./soundness { are_names_of, is_true_count }
import ./state { Count, Spelling }
import ./tally { points_of, times_named }

// A count is also the count, on the same draw, of the papers and the spellings that there would be
// if nobody had named a ruled-out work. `count.only_one_count` says that those allow no other.
pub proof fn as_if_never_named(
  saved: Count,
  papers: [[Story]],
  spellings: [Spelling],
  places: Size,
) {
  require is_unambiguous(spellings), is_true_count(saved, papers, spellings, places)

  spec other_papers = papers.map(paper => without_ruled_out(paper, spellings))
  spec other_spellings = spellings.filter(spelling => spelling.ruling is none)
  claim every spelling in spellings {
    if spelling.ruling is not none { not saved.works.has(spelling.counts_as) }
  }

  claim is_true_count(saved, other_papers, other_spellings, places)

  // Whichever works survive, and so in every round, each has the same points.
  spec ballots = merged_papers(papers, spellings, saved.works)
  spec other_ballots = merged_papers(other_papers, other_spellings, saved.works)
  claim every done in 0..=saved.rounds.size {
    has_same_scores(ballots, other_ballots, still_in(saved.works.size, saved.rounds[..done]))
  }

  prove every done in 0..=saved.rounds.size {
    has_same_scores(ballots, other_ballots, still_in(saved.works.size, saved.rounds[..done]))
  } by {
    same_scores(papers, spellings, saved.works, still_in(saved.works.size, saved.rounds[..done]))
  }

  prove every i, round in saved.rounds {
    is_round(round, other_ballots, still_in(saved.works.size, saved.rounds[..i]))
  } by {
    same_round(round, ballots, other_ballots, still_in(saved.works.size, saved.rounds[..i]))
  }
}

spec fn without_ruled_out(paper: [Story], spellings: [Spelling]) -> [Story] {
  paper.filter(story => not spellings.any(it => it.written == story and it.ruling is not none))
}

spec fn has_same_scores(a: [[Size]], b: [[Size]], is_in: [Bool]) -> Bool {
  every work: Size {
    points_of(work, a, is_in) == points_of(work, b, is_in)
      and times_named(work, a) == times_named(work, b)
  }
}

proof fn same_round(round: count.Round, a: [[Size]], b: [[Size]], is_in: [Bool]) {
  require has_same_scores(a, b, is_in), is_round(round, a, is_in)
  claim is_round(round, b, is_in)
}

proof fn same_scores(papers: [[Story]], spellings: [Spelling], names: [Story], is_in: [Bool]) {
  require is_unambiguous(spellings), are_names_of(names, spellings)

  spec other_papers = papers.map(paper => without_ruled_out(paper, spellings))
  spec other_spellings = spellings.filter(spelling => spelling.ruling is none)
  claim has_same_scores(
    merged_papers(papers, spellings, names),
    merged_papers(other_papers, other_spellings, names),
    is_in,
  )

  if papers.is_empty() { return }
  last = papers.size - 1
  same_scores(papers[..last], spellings, names, is_in)
  same_picks(papers[last], spellings, names)
}

proof fn same_picks(paper: [Story], spellings: [Spelling], names: [Story]) {
  require is_unambiguous(spellings), are_names_of(names, spellings)

  spec other_spellings = spellings.filter(spelling => spelling.ruling is none)
  claim picks_of(without_ruled_out(paper, spellings), other_spellings, names)
    == picks_of(paper, spellings, names)

  if paper.is_empty() { return }
  last = paper.size - 1
  same_picks(paper[..last], spellings, names)
  same_number(paper[last], spellings, names)
}

proof fn same_number(story: Story, spellings: [Spelling], names: [Story]) {
  require is_unambiguous(spellings), are_names_of(names, spellings)

  spec other_spellings = spellings.filter(spelling => spelling.ruling is none)
  claim number_of(story, other_spellings, names) == number_of(story, spellings, names)
  claim if spellings.any(it => it.written == story and it.ruling is not none) {
    number_of(story, spellings, names) is none
  }
}
