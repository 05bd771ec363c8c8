// What became of each work once its award was published.
import server/backend { User }
import ../share/story { Reason, Story, Work }
import ./access
import ./catalog
import ./count { still_in }
import ./meaning {
  all_picks, are_works_of, is_alphabetical, is_on, listed, own_paper, own_picks, papers,
  withdrawals_of,
}
import ./merges
import ./reserves { Placing, all_reserves, is_shortlisted, was_withdrawn }
import ./soundness { is_sound }
import ./state { Count, State, Withdrawal }
import ./tally

// `left_in` is a round's number, or none for a work that the count shortlisted. Only those still
// have points. A withdrawal changes nothing here but `placing`.
pub data Fate {
  work: Work,
  lot: Int,
  ballots: Int,
  points: Int,
  left_in: Int?,
  placing: Placing,
  is_mine: Bool,
}

// A work that was ruled out drew no lot, and was in no round.
pub data RuledOut { work: Work, ballots: Int, is_mine: Bool }

// There's no replacement if the reserves had run out.
pub data ShownWithdrawal { name: Story, reason: Reason, made_at: Moment, replacement: Story? }

const reserves_shown = 3

// `rounds_by_lot` has the number of each round that needed the lot, in order.
pub data Outcome {
  published_at: Moment,
  ballot_count: Int,
  round_count: Int,
  rounds_by_lot: List<Int>,
  ended_by_lot: Bool,
  fates: List<Fate>,
  ruled_out: List<RuledOut>,
  withdrawals: List<ShownWithdrawal>,
  next_reserves: List<Story>,
}

// Returns none until the count is published. The works are in alphabetical order.
export query outcome(user: User, db: State, id: Text) -> Outcome? {
  claim succeeds == (db.awards.row(id) is not none)
  claim if succeeds {
    (result is not none) == (db.awards.row(id)?.stage == :published)
  }

  // Every figure is that of the saved ballots and rounds, and every merge is published.
  claim if succeeds and result is some(shown) {
    db.counts.row(id) is some(saved)
      and is_outcome(shown, saved, all_picks(db, id), own_picks(db, id, user.id))
      and are_works_of(shown.counted_works() + shown.ruled_out_works(), listed(db, id))
  }

  claim if succeeds and result is some(shown) {
    is_alphabetical(shown.counted_works()) and is_alphabetical(shown.ruled_out_works())
  }

  // The shortlist, the withdrawals and the reserves are those of the saved rounds and withdrawals.
  claim if succeeds and result is some(shown) {
    db.counts.row(id) is some(saved) and shows_withdrawals(shown, saved, withdrawals_of(db, id))
  }

  // Every work is either counted, or listed with the reason why it wasn't.
  claim if succeeds and result is some(shown) {
    shown.counted_works().all(work => work.ruling is none)
      and shown.ruled_out_works().all(work => work.ruling is not none)
  }

  claim if succeeds and result is some(shown) and is_sound(db, id) {
    shown.ruled_out.all(entry => is_ruled_out(entry, db, id, user.id))
  }

  // The count fills the shortlist, unless it had too few works.
  claim if succeeds
      and result is some(shown)
      and is_sound(db, id)
      and db.awards.row(id) is some(award) {
    shown.fates.count(fate => fate.left_in is none) == min(award.terms.places, shown.fates.size)
  }

  if access.award(db, id).stage != :published { return none }
  published = access.published(db, user, id)
  (eligible, left_out) = catalog.by_ruling(catalog.spellings(db, id))
  ruled_out = tally_ruled_out(db, user, id, left_out)
  shown = outcome_of(published, eligible, ruled_out, db.withdrawals.get(id) else [])
  proof {
    (saved, picks) = (published.saved, all_picks(db, id))
    tally.order_is_ignored(published.ballots, picks, still_in(saved.works.size, saved.rounds))
    count.same_dead_heat(published.ballots, picks, saved.works.size, saved.rounds)
    count.same_dead_heats(published.ballots, picks, saved.works.size, saved.rounds)
    if is_sound(db, id) {
      prove soundness.are_names_of(saved.works, listed(db, id))
      one_fate_each(shown, saved, picks, published.mine)
    }
  }

  shown
}

// The rounds' screen asks this, which is much cheaper than the outcome.
export query has_withdrawals(_user: User, db: State, id: Text) -> Bool {
  claim if succeeds { result == not withdrawals_of(db, id).is_empty() }

  _ = access.award(db, id)
  db.withdrawals.get(id) is some(withdrawals) and not withdrawals.is_empty()
}

fn tally_ruled_out(db: State, user: User, id: Str, works: [Work]) -> List<RuledOut> {
  proved require db.awards.row(id)?.stage == :published
  proved require works.all_distinct(work => work.name)
  proved require works.all(work => meaning.is_work(work, listed(db, id)))
  claim result.map(entry => entry.work) == works
  claim if is_sound(db, id) { result.all(entry => is_ruled_out(entry, db, id, user.id)) }

  if works.is_empty() { return [] }
  names = works.map(work => copy work.name)
  ballots = access.counted_ballots(db, id, names) else panic("the audit covers every ballot")
  totals = tally.scores(ballots, List.filled(works.size, true))
  mine = access.own_stories(db, user, id)
  proof if is_sound(db, id) {
    spellings = listed(db, id)
    tally.order_is_ignored(ballots, meaning.merged_papers(papers(db, id), spellings, names), [])
    prove every number in 0..works.size {
      totals[number].ballots
        == papers(db, id).count(paper => is_on(names[number], paper, spellings))
    } by {
      meaning.ballots_follow_merges(papers(db, id), spellings, names, number)
    }

    prove every work in works {
      every story: Story {
        work.spellings.has(story) == meaning.is_spelling_of(story, work.name, spellings)
      }
    } by {
      merges.members_of_work(work, spellings)
    }
  }

  List.filled_by(works.size, number => RuledOut {
    work: works[number],
    ballots: totals[number].ballots,
    is_mine: mine.any(story => works[number].spellings.has(story)),
  })
}

fn outcome_of(
  published: access.Published,
  merged: [Work],
  take ruled_out: List<RuledOut>,
  withdrawals: [Withdrawal],
) -> Outcome {
  claim is_outcome(result, published.saved, published.ballots, published.mine)
  claim result.counted_works() == merged and result.ruled_out == ruled_out
  claim shows_withdrawals(result, published.saved, withdrawals)

  access.Published { saved, ballots, mine } = published
  (works, rounds) = (saved.works[..], saved.rounds[..])
  at_start = tally.scores(ballots, count.survivors(works.size, []))
  at_end = tally.scores(ballots, count.survivors(works.size, rounds))

  fates = merged.map(work => {
    number = works.find(work.name) else panic("every work that isn't ruled out was counted")
    left_in = rounds.find_where(round => round.leaver == number).map(index => index + 1)
    Fate {
      work,
      lot: number + 1,
      ballots: at_start[number].ballots,
      points: at_end[number].points,
      left_in,
      placing: reserves.placing_of(number, left_in is not none, rounds, withdrawals),
      is_mine: mine.has(number),
    }
  })

  Outcome {
    published_at: saved.published_at,
    ballot_count: ballots.size,
    round_count: rounds.size,
    rounds_by_lot: count.rounds_by_lot(ballots, works.size, rounds),
    ended_by_lot: count.ends_in_dead_heat(ballots, works.size, rounds),
    fates,
    ruled_out,
    withdrawals: List.filled_by(withdrawals.size, turn => ShownWithdrawal {
      name: works[withdrawals[turn].work],
      reason: withdrawals[turn].reason,
      made_at: withdrawals[turn].made_at,
      replacement: reserves.reserve_at(turn, rounds).map(work => copy works[work]),
    }),
    next_reserves: next_reserves(saved, withdrawals.size),
  }
}

fn next_reserves(saved: Count, called_up: Size) -> List<Story> {
  claim are_next_reserves(result, saved, called_up)

  waiting = max(0, saved.rounds.size - called_up)
  List.filled_by(
    min(reserves_shown, waiting),
    ahead => copy saved.works[saved.rounds[waiting - 1 - ahead].leaver],
  )
}

// ## What the claims mean

spec fn Outcome.counted_works(self) -> [Work] { @fates.map(fate => fate.work) }

spec fn Outcome.ruled_out_works(self) -> [Work] { @ruled_out.map(entry => entry.work) }

spec fn is_ruled_out(entry: RuledOut, db: State, id: Str, reader: Str) -> Bool {
  (name, spellings) = (entry.work.name, listed(db, id))
  entry.ballots == papers(db, id).count(paper => is_on(name, paper, spellings))
    and entry.is_mine == is_on(name, own_paper(db, id, reader), spellings)
}

spec fn is_outcome(shown: Outcome, saved: Count, ballots: [[Size]], mine: [Size]) -> Bool {
  shown.published_at == saved.published_at
    and shown.ballot_count == ballots.size
    and shown.round_count == saved.rounds.size
    and shown.rounds_by_lot == count.dead_heats(ballots, saved.works.size, saved.rounds)
    and shown.ended_by_lot == count.was_dead_heat(ballots, saved.works.size, saved.rounds)
    and shown.fates.all(fate => is_fate(fate, saved, ballots, mine))
}

spec fn is_fate(fate: Fate, saved: Count, ballots: [[Size]], mine: [Size]) -> Bool {
  work = Size.of(fate.lot - 1) else return false
  is_in = still_in(saved.works.size, saved.rounds)
  saved.works.get(work) == fate.work.name
    and fate.ballots == tally.times_named(work, ballots)
    and fate.points == tally.points_of(work, ballots, is_in)
    and fate.is_mine == mine.has(work)
    and match fate.left_in {
      none => is_in.get(work) == true
      some(number) => saved.rounds.get(number - 1)?.leaver == work
    }
}

spec fn shows_withdrawals(shown: Outcome, saved: Count, withdrawals: [Withdrawal]) -> Bool {
  shown.fates.all(fate => is_placed(fate, saved, withdrawals))
    and are_next_reserves(shown.next_reserves, saved, withdrawals.size)
    and shown.withdrawals.size == withdrawals.size
    and every turn, entry in shown.withdrawals {
      saved.works.get(withdrawals[turn].work) == entry.name
        and entry.reason == withdrawals[turn].reason
        and entry.made_at == withdrawals[turn].made_at
        and match all_reserves(saved.rounds).get(turn) {
          none => entry.replacement is none
          some(work) => entry.replacement is some(name) and saved.works.get(work) == name
        }
    }
}

spec fn is_placed(fate: Fate, saved: Count, withdrawals: [Withdrawal]) -> Bool {
  work = Size.of(fate.lot - 1) else return false
  match fate.placing {
    :finalist => is_shortlisted(work, saved, withdrawals) and fate.left_in is none
    :called_up => is_shortlisted(work, saved, withdrawals) and fate.left_in is not none
    :reserve =>
      not is_shortlisted(work, saved, withdrawals) and not was_withdrawn(work, withdrawals)
    :withdrawn => was_withdrawn(work, withdrawals)
  }
}

spec fn are_next_reserves(names: [Story], saved: Count, called_up: Size) -> Bool {
  line = all_reserves(saved.rounds)
  names.size == min(3, max(0, line.size - called_up))
    and every i, name in names { saved.works.get(line[called_up + i]) == name }
}

proof fn one_fate_each(shown: Outcome, saved: Count, ballots: [[Size]], mine: [Size]) {
  require shown.fates.all(fate => is_fate(fate, saved, ballots, mine))
  require shown.fates.all_distinct(fate => fate.work.name), saved.works.all_distinct(name => name)
  require every name in saved.works { shown.fates.any(fate => fate.work.name == name) }
  claim shown.fates.size == saved.works.size
  claim shown.fates.count(fate => fate.left_in is none)
    == count.count_in(still_in(saved.works.size, saved.rounds))

  is_in = still_in(saved.works.size, saved.rounds)
  (lots, all) = (shown.fates.map(fate => fate.lot - 1), range_list(0, saved.works.size))
  prove lots.all_distinct(lot => lot)
  prove every lot in lots { all.has(lot) }
  prove every lot in all { lots.has(lot) }
  prove is_permutation(lots, all)
  prove every fate in shown.fates { (fate.left_in is none) == (is_in.get(fate.lot - 1) == true) }
  prove shown.fates.count(fate => fate.left_in is none) == lots.count(lot => is_in.get(lot) == true)
  prove lots.count(lot => is_in.get(lot) == true) == all.count(lot => is_in.get(lot) == true)
}
