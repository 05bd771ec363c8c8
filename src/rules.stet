// The rules that every change to the saved data has to keep, by subject. `State.rules` runs them in
// this order, and the log names the first that's broken. Each is checked at every change, and one
// with a `proved require` is also proved of every mutation.
//
// Each rule calls `tx` itself, since `stet review` can't follow one through a shared helper.
import server/saved_state { Tx }
import ../share/award { Stage }
import ./roles { Role }
import ./state { Award, Reminder, State, story_count }

// ## People

pub fn for_people(before: State, after: State, edit tx: Tx) {
  tx.guard_rule(
    "only a clerk can set someone else's name",
    after.names.all_changes(before.names, (id, _, _) => id == tx.user_id) or is_clerk(tx),
  )

  tx.guard_rule(
    "only a clerk sends or ends an invitation",
    after.invitations.all_changes(before.invitations, (_, _, _) => is_clerk(tx)),
  )
}

// ## Awards

pub fn for_awards(before: State, after: State, edit tx: Tx) {
  moves_forward = tx.keeps_rule(
    "only a clerk runs an award, and only forward",
    after.awards.all_changes(before.awards, (_, old_award, new_award) => {
      is_clerk(tx) and is_next_step(old_award, new_award)
    }),
  )
  proved require moves_forward
}

fn is_next_step(old_award: Award?, new_award: Award?) -> Bool {
  next = new_award else return false
  previous = old_award else return next.stage == :nominating
  next.terms == previous.terms and may_move(previous.stage, next.stage)
}

table may_move(from: Stage, to: Stage) -> Bool {
  :nominating | :nominating or :merging or :called_off => true
  :merging    | :published or :called_off              => true
  _           | _                                      => false
}

// ## Ballots

pub fn for_ballots(before: State, after: State, edit tx: Tx) {
  is_own_ballot = tx.keeps_rule(
    "a member has one ballot, which only they change",
    after.ballots.all_changes(before.ballots, (key, _, ballot) => {
      key.1 == tx.user_id and ballot?.owner == tx.user_id
    }),
  )
  proved require is_own_ballot

  is_in_time = tx.keeps_rule(
    "no ballot changes once nominations have closed",
    after.ballots.all_changes(before.ballots, (key, _, _) => is_open(before, key.0, tx.now)),
  )
  proved require is_in_time

  is_within_size = tx.keeps_rule(
    "no ballot holds more stories than its award allows",
    after.ballots.all_changes(before.ballots, (key, _, ballot) => {
      stored = ballot else return true
      after.awards.get(key.0) is some(award) and story_count(stored) <= award.terms.ballot_size
    }),
  )
  proved require is_within_size
}

// ## Merges and rulings

pub fn for_merges_and_rulings(before: State, after: State, edit tx: Tx) {
  only_clerk_merges = tx.keeps_rule(
    "only a clerk merges or rules out, and only before the count",
    after.spellings.all_changes(before.spellings, (key, _, _) => may_merge(after, key.0, tx))
      and after.distinctions.all_changes(before.distinctions, (key, _, _) => {
        may_merge(after, key.0, tx)
      }),
  )
  proved require only_clerk_merges

  spellings_stand = tx.keeps_rule(
    "no spelling is altered, dropped or added later",
    after.spellings.all_changes(before.spellings, (key, old_spelling, new_spelling) => {
      previous = old_spelling else return stage_of(before, key.0) == :nominating
      new_spelling?.written == previous.written
    }),
  )
  proved require spellings_stand
}

fn may_merge(db: State, id: Str, tx: Tx) -> Bool { is_clerk(tx) and stage_of(db, id) == :merging }

// ## Counts

pub fn for_counts(before: State, after: State, edit tx: Tx) {
  is_counted_once = tx.keeps_rule(
    "a count is saved as it's published, and never changes",
    after.counts.all_changes(before.counts, (id, old_count, _) => {
      old_count is none and stage_of(before, id) == :merging and stage_of(after, id) == :published
    }),
  )
  proved require is_counted_once

  has_count = tx.keeps_rule(
    "no award is published without its count",
    after.awards.all_changes(before.awards, (id, _, award) => {
      award?.stage != :published or after.counts.has(id)
    }),
  )
  proved require has_count
}

// ## Withdrawals

pub fn for_withdrawals(before: State, after: State, edit tx: Tx) {
  only_clerk_withdraws = tx.keeps_rule(
    "only a clerk withdraws a work, and only after the count",
    after.withdrawals.all_changes(before.withdrawals, (id, _, _) => {
      is_clerk(tx) and stage_of(before, id) == :published
    }),
  )
  proved require only_clerk_withdraws

  withdrawals_stand = tx.keeps_rule(
    "no withdrawal is altered or undone",
    after.withdrawals.all_changes(before.withdrawals, (_, old_list, new_list) => {
      earlier = old_list else return true
      new_list is some(later) and earlier.size <= later.size and later[..earlier.size] == earlier
    }),
  )
  proved require withdrawals_stand
}

// ## Reminders

pub fn for_reminders(before: State, after: State, edit tx: Tx) {
  only_clerk_reminds = tx.keeps_rule(
    "only a clerk reminds, and only while ballots can change",
    after.reminders.all_changes(before.reminders, (id, _, _) => {
      is_clerk(tx) and is_open(before, id, tx.now)
    }),
  )
  proved require only_clerk_reminds

  is_spaced_out = tx.keeps_rule(
    "a reminder is only added, 24 hours or more after the last",
    after.reminders.all_changes(before.reminders, (_, old_list, new_list) => {
      is_next_reminder(old_list else [], new_list else [], tx.now)
    }),
  )
  proved require is_spaced_out
}

fn is_next_reminder(earlier: [Reminder], later: [Reminder], now: Moment) -> Bool {
  if earlier.last() is some(last) and now - last.sent_at < 24h { return false }
  later.size == earlier.size + 1
    and later[..earlier.size] == earlier
    and later[earlier.size].sent_at == now
}

// ## What the rules share

fn is_clerk(tx: Tx) -> Bool { tx.role >= Role.clerk.rank() }

fn stage_of(db: State, id: Str) -> Stage? { db.awards.get(id)?.stage }

fn is_open(db: State, id: Str, now: Moment) -> Bool {
  db.awards.get(id) is some(award) and award.is_open_at(now)
}
