// What withdrawals do to a published shortlist. Only the withdrawals are saved. The reserves are
// read from the rounds, and the nth withdrawal calls up the nth of them.
import ../share/story { Story }
import ./count { Round, still_in }
import ./soundness { is_true_count }
import ./state { Count, Spelling, Withdrawal }

// A finalist is a work that the count itself shortlisted.
pub type Placing = finalist | called_up | reserve | withdrawn

// Returns the reserve that has this many ahead of it, counting those that have been called up.
pub fn reserve_at(ahead: Size, rounds: [Round]) -> Size? {
  claim result == all_reserves(rounds).get(ahead)

  rounds.get(rounds.size - 1 - ahead)?.leaver
}

pub fn placing_of(
  work: Size,
  has_left: Bool,
  rounds: [Round],
  withdrawals: [Withdrawal],
) -> Placing {
  claim (result == :withdrawn) == was_withdrawn(work, withdrawals)
  claim if result != :withdrawn { (result == :finalist) == not has_left }
  claim if result is :called_up | :reserve {
    (result == :called_up) == was_called_up(work, rounds, withdrawals)
  }

  if withdrawals.any(withdrawal => withdrawal.work == work) { return :withdrawn }
  if not has_left { return :finalist }
  last_rounds = rounds[max(0, rounds.size - withdrawals.size)..]
  if last_rounds.any(round => round.leaver == work) { :called_up } else { :reserve }
}

pub fn may_withdraw(work: Size, saved: Count, withdrawals: [Withdrawal]) -> Bool {
  claim result == is_shortlisted(work, saved, withdrawals)

  has_left = saved.rounds.any(round => round.leaver == work)
  work < saved.works.size
    and placing_of(work, has_left, saved.rounds, withdrawals) is :finalist | :called_up
}

// ## What the claims mean

// The works that left the count, with the last to leave first.
pub spec fn all_reserves(rounds: [Round]) -> [Size] { rounds.reversed().map(round => round.leaver) }

pub spec fn was_withdrawn(work: Size, withdrawals: [Withdrawal]) -> Bool {
  withdrawals.any(withdrawal => withdrawal.work == work)
}

pub spec fn was_called_up(work: Size, rounds: [Round], withdrawals: [Withdrawal]) -> Bool {
  any turn in 0..withdrawals.size { all_reserves(rounds).get(turn) == work }
}

pub spec fn is_shortlisted(work: Size, saved: Count, withdrawals: [Withdrawal]) -> Bool {
  is_finalist = still_in(saved.works.size, saved.rounds).get(work) else return false
  (is_finalist or was_called_up(work, saved.rounds, withdrawals))
    and not was_withdrawn(work, withdrawals)
}

// Whether each work was on the shortlist when it was withdrawn.
pub spec fn are_withdrawals_from(withdrawals: [Withdrawal], saved: Count) -> Bool {
  every turn, withdrawal in withdrawals {
    is_shortlisted(withdrawal.work, saved, withdrawals[..turn])
  }
}

// ## Lemmas

// A reserve that's still waiting has never been on the shortlist, so calling it up fills a place,
// and brings back no work that was withdrawn.
pub proof fn reserve_is_fresh(saved: Count, withdrawals: [Withdrawal], turn: Size, work: Size) {
  require has_each_leaver_once(saved), are_withdrawals_from(withdrawals, saved)
  require turn >= withdrawals.size, all_reserves(saved.rounds).get(turn) == work
  claim work < saved.works.size
  claim not was_withdrawn(work, withdrawals) and not is_shortlisted(work, saved, withdrawals)
}

pub spec fn has_each_leaver_once(saved: Count) -> Bool {
  saved.rounds.all_distinct(round => round.leaver)
    and saved.rounds.all(round => round.leaver < saved.works.size)
}

pub proof fn leavers_leave_once(
  saved: Count,
  papers: [[Story]],
  spellings: [Spelling],
  places: Size,
) {
  require is_true_count(saved, papers, spellings, places)
  claim has_each_leaver_once(saved)
}
