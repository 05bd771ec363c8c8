// Takes a work off a published shortlist. Nothing is recounted, since a recount can cost another
// finalist their place.
import calls { Seen }
import server/backend { Staff, Tx }
import ../share/story { Story }
import ./access
import ./meaning { withdrawals_of }
import ./reserves { all_reserves, is_shortlisted, was_withdrawn }
import ./soundness { is_sound }
import ./state { Count, State, Withdrawal }
import ./tidying { tidy_reason }

// `seen` is how many withdrawals the clerk was shown. None is ever undone, so that settles both the
// shortlist and the next reserve.
export mutation withdraw(
  _clerk: Staff,
  edit db: State,
  edit tx: Tx,
  id: Text,
  name: Story,
  seen: Seen<Int>,
  reason: Text,
) {
  spec was = withdrawals_of(old db, id)
  claim identical(db, State { ..old db, withdrawals: db.withdrawals })
  claim db.withdrawals.differs_only_at(old db.withdrawals, id)
  claim if succeeds and is_sound(old db, id) { is_sound(db, id) }
  claim if tidy_reason(reason) returns _ {
    succeeds
      == (db.awards.row(id)?.stage == :published
        and seen.value == was.size
        and db.counts.row(id) is some(saved)
        and saved.works.find(name) is some(work)
        and is_shortlisted(work, saved, was))
  }

  claim if succeeds {
    db.counts.row(id)?.works.find(name) is some(work)
      and withdrawals_of(db, id)
        == was + [Withdrawal { work, reason: tidy_reason(reason), made_at: old tx.now }]
  }

  // The work goes, every other keeps its place, and the first reserve alone gains one.
  claim if succeeds and is_sound(old db, id) and db.counts.row(id) is some(saved) {
    is_replaced(name, saved, was, withdrawals_of(db, id))
  }

  if access.award(db, id).stage != :published { fail calls.invalid("This award has no shortlist.") }
  saved = db.counts.get(id) else panic("the rules give a published award a count")
  earlier = db.withdrawals.get(id) else []
  seen.check_unchanged(
    earlier.size,
    message: "The shortlist has changed since you chose this work. Please look again.",
  )
  work = saved.works.find(name) else fail not_shortlisted()
  if not reserves.may_withdraw(work, saved, earlier) { fail not_shortlisted() }
  withdrawal = Withdrawal { work, reason: tidy_reason(reason), made_at: tx.now }
  proof if is_sound(old db, id) and db.awards.row(id) is some(award) {
    reserves.leavers_leave_once(
      saved,
      meaning.papers(old db, id),
      meaning.listed(old db, id),
      award.terms.places,
    )
    one_replacement(saved, earlier, withdrawal)
  }

  db.withdrawals.put(id, earlier + [withdrawal])
}

fn not_shortlisted() -> calls.CallError { calls.invalid("That work isn't on the shortlist.") }

// ## What the claims mean

spec fn is_replaced(name: Story, saved: Count, was: [Withdrawal], now: [Withdrawal]) -> Bool {
  every work, other in saved.works {
    if all_reserves(saved.rounds).get(was.size) == work {
      is_shortlisted(work, saved, now)
        and not is_shortlisted(work, saved, was)
        and not was_withdrawn(work, was)
    } else {
      is_shortlisted(work, saved, now) == (is_shortlisted(work, saved, was) and other != name)
    }
  }
}

proof fn one_replacement(saved: Count, was: [Withdrawal], added: Withdrawal) {
  require reserves.has_each_leaver_once(saved), saved.works.all_distinct(name => name)
  require reserves.are_withdrawals_from(was, saved), is_shortlisted(added.work, saved, was)
  claim is_replaced(saved.works[added.work], saved, was, was + [added])

  // No earlier withdrawal can be of the work that's called up, since that was still waiting.
  if all_reserves(saved.rounds).get(was.size) is some(next) {
    reserves.reserve_is_fresh(saved, was, was.size, next)
  }
}
