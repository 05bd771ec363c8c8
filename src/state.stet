// What the server saves, and the rules that it follows. Rows are held in memory, and each change is
// synced to a log on disk before the reply is sent.
import server/members
import server/private_rows { Private }
import server/saved_state
import server/store
import ../share/award { Details, Stage, Status, Terms }
import ../share/story { Reason, Story }
import ./count { Round }
import ./roles { Role }
import ./soundness { is_valid }

// A form shows the message that follows each `where`.
pub type UserName = Text
  where not it.is_blank() and it.char_count() <= 100, "Enter a name of up to 100 characters."

pub data Award { details: Details, terms: Terms, stage: Stage }

pub fn Award.status(self) -> Status { Status { details: @details, stage: @stage } }

// Whether its ballots can change.
pub fn Award.is_open_at(self, now: Moment) -> Bool {
  // The rules and the mutations both call this, so only these claims would notice a mistake in it.
  claim if @stage != :nominating { not result }
  claim if @details.deadline is some(deadline) and now >= deadline { not result }
  claim if @stage == :nominating
      and (@details.deadline is none or @details.deadline is some(deadline) and now < deadline) {
    result
  }

  if @details.deadline is some(deadline) and deadline <= now { return false }
  @stage == :nominating
}

pub data Ballot { stories: List<Story> }

// One way in which a story was written on the ballots. Spellings that count as the same name are
// one work, so no spelling can be in two works, or in none. Each has its work's ruling, so that
// goes with it through a renaming or a separation.
pub data Spelling { written: Story, counts_as: Story, ruling: Reason? = none }

// The names of two works that look alike, as they were when a clerk said that they're different.
pub data Distinction { first: Story, second: Story }

// The works are those that weren't ruled out, in the order of the lot. A round or a withdrawal
// refers to them by their places in it.
pub data Count { works: List<Story>, rounds: List<Round>, published_at: Moment }

pub data Withdrawal { work: Size, reason: Reason, made_at: Moment }

// `recipients` is how many members it went to. It would give away how many ballots there are, so no
// reply has it until the count is published.
pub data Reminder { sent_at: Moment, recipients: Size }

// What became of someone's latest invitation. invitations.stet keeps it up to date.
pub type Invitation = lasts_until(Moment) | ended

pub type State {
  // By user id.
  pub names: store.Table<Text, UserName> = store.Table(),
  pub awards: store.Table<Text, Award> = store.Table(),  // by id

  // By award and member.
  pub ballots: store.Table<(Text, Text), Private<Ballot>> = store.Table(),

  // By award and place in the alphabet, as the build that closed its nominations had that.
  pub spellings: store.Table<(Text, Int), Spelling> = store.Table(),

  // By award and id.
  pub distinctions: store.Table<(Text, Text), Distinction> = store.Table(),
  pub counts: store.Table<Text, Count> = store.Table(),  // by award

  // By award, in the order in which they were made.
  pub withdrawals: store.Table<Text, List<Withdrawal>> = store.Table(),

  // By award, oldest first.
  pub reminders: store.Table<Text, List<Reminder>> = store.Table(),

  // By user id. One that was sent before this table was added has no row.
  pub invitations: store.Table<Text, Invitation> = store.Table(),
}

pub State is store.Tables

pub const database = saved_state.Database<State>.new()

// Users sign in with an email address that they've shown is theirs. Their session is in a cookie.
pub const store_options: saved_state.Options = saved_state.Options {
  members: members.Options {
    token_transport: :cookie,
    names: :confirmed_emails,
    // Any admin can demote or disable the rest, so that one who leaves can be removed.
    top_role: Role.admin.rank(),
  },
}

pub State is saved_state.Stored {
  keeps_members = true
  keeps_jobs = true
  staff_role = Role.clerk.rank()  // The lowest rank for an export that takes `Staff`.

  // This runs after every change, whichever mutation, job or sign-up made it. If a rule is broken,
  // nothing is saved. Those with a `proved require` are also proved of every mutation.
  fn rules(before: State, after: State, edit tx: saved_state.Tx) {
    // A new table won't compile until it's listed here. Give it a rule, or write `name: _`.
    State {
      names,
      awards,
      ballots,
      spellings,
      distinctions,
      counts,
      withdrawals,
      reminders,
      invitations,
    } = after

    is_clerk = tx.role >= Role.clerk.rank()

    only_own_name = names.all_changes(before.names, (member_id, _, _) => member_id == tx.user_id)
    tx.guard_rule("only a clerk can set someone else's name", only_own_name or is_clerk)

    only_clerk_invites = invitations.all_changes(before.invitations, (_, _, _) => is_clerk)
    tx.guard_rule("only a clerk sends or ends an invitation", only_clerk_invites)

    runs_in_order = awards.all_changes(before.awards, (_, old_award, new_award) => {
      is_clerk and is_next_step(old_award, new_award)
    })

    kept_order = tx.keeps_rule("only a clerk runs an award, and only forward", runs_in_order)
    proved require kept_order

    only_own_ballot = ballots.all_changes(before.ballots, (key, _, ballot) => {
      key.1 == tx.user_id and ballot?.owner == tx.user_id
    })

    kept_own_ballot =
      tx.keeps_rule("a member has one ballot, which only they change", only_own_ballot)
    proved require kept_own_ballot

    is_in_time = ballots.all_changes(before.ballots, (key, _, _) => {
      before.awards.get(key.0) is some(award) and award.is_open_at(tx.now)
    })

    kept_in_time = tx.keeps_rule("no ballot changes once nominations have closed", is_in_time)
    proved require kept_in_time

    is_within_size = ballots.all_changes(before.ballots, (key, _, ballot) => {
      stored = ballot else return true
      awards.get(key.0) is some(award) and story_count(stored) <= award.terms.ballot_size
    })

    kept_size = tx.keeps_rule("no ballot holds more stories than its award allows", is_within_size)
    proved require kept_size

    only_clerk_merges = spellings.all_changes(before.spellings, (key, _, _) => {
      is_clerk and after.stage_of(key.0) == :merging
    })

    only_clerk_sets_apart = distinctions.all_changes(before.distinctions, (key, _, _) => {
      is_clerk and after.stage_of(key.0) == :merging
    })

    kept_merging = tx.keeps_rule(
      "only a clerk merges or rules out, and only before the count",
      only_clerk_merges and only_clerk_sets_apart,
    )
    proved require kept_merging

    is_as_written = spellings.all_changes(before.spellings, (key, old_spelling, new_spelling) => {
      previous = old_spelling else return before.stage_of(key.0) == :nominating
      new_spelling?.written == previous.written
    })

    kept_as_written = tx.keeps_rule("no spelling is altered, dropped or added later", is_as_written)
    proved require kept_as_written

    is_counted_once = counts.all_changes(before.counts, (id, old_count, _) => {
      old_count is none and before.stage_of(id) == :merging and after.stage_of(id) == :published
    })

    kept_counts =
      tx.keeps_rule("a count is saved as it's published, and never changes", is_counted_once)
    proved require kept_counts

    has_count = awards.all_changes(
      before.awards,
      (id, _, award) => award?.stage != :published or counts.has(id),
    )
    kept_has_count = tx.keeps_rule("no award is published without its count", has_count)
    proved require kept_has_count

    only_clerk_withdraws = withdrawals.all_changes(before.withdrawals, (id, _, _) => {
      is_clerk and before.stage_of(id) == :published
    })

    kept_withdrawing =
      tx.keeps_rule("only a clerk withdraws a work, and only after the count", only_clerk_withdraws)
    proved require kept_withdrawing

    is_added_to = withdrawals.all_changes(before.withdrawals, (_, old_list, new_list) => {
      earlier = old_list else return true
      new_list is some(later) and earlier.size <= later.size and later[..earlier.size] == earlier
    })

    kept_withdrawals = tx.keeps_rule("no withdrawal is altered or undone", is_added_to)
    proved require kept_withdrawals

    only_clerk_reminds = reminders.all_changes(before.reminders, (id, _, _) => {
      is_clerk and before.awards.get(id) is some(award) and award.is_open_at(tx.now)
    })

    kept_reminding =
      tx.keeps_rule("only a clerk reminds, and only while ballots can change", only_clerk_reminds)
    proved require kept_reminding

    is_spaced_out = reminders.all_changes(before.reminders, (_, old_list, new_list) => {
      is_next_reminder(old_list else [], new_list else [], tx.now)
    })

    kept_spacing =
      tx.keeps_rule("a reminder is only added, 24 hours or more after the last", is_spaced_out)
    proved require kept_spacing

    // Every change keeps the rows sound by itself, so the audit below never refuses one.
    if not tx.skips_proof {
      proof soundness.untouched_awards(after, before)
      proved require if is_valid(before) { is_valid(after) }
    }
  }

  // This runs after the rules. A start also runs it on all the rows, if it has changed since they
  // were saved.
  fn invariants(before: State, after: State, edit checks: saved_state.Checks) {
    is_audited = soundness.audit_change(before, after)
    checks.guard_rule("an award's spellings, count and shortlist come from its ballots", is_audited)
    proved require if is_valid(before) and is_audited and checks.have_passed() { is_valid(after) }
  }
}

fn State.stage_of(self, id: Str) -> Stage? { @awards.get(id)?.stage }

pub fn story_count(stored: Private<Ballot>) -> Int {
  stored.read(private_rows.read_as(stored.owner))?.stories.size else 0
}

fn is_next_step(old_award: Award?, new_award: Award?) -> Bool {
  next = new_award else return false
  previous = old_award else return next.stage == :nominating
  next.terms == previous.terms and may_move(previous.stage, next.stage)
}

fn is_next_reminder(earlier: [Reminder], later: [Reminder], now: Moment) -> Bool {
  if earlier.last() is some(last) and now - last.sent_at < 24h { return false }
  later.size == earlier.size + 1
    and later[..earlier.size] == earlier
    and later[earlier.size].sent_at == now
}

table may_move(from: Stage, to: Stage) -> Bool {
  :nominating | :nominating or :merging or :called_off => true
  :merging    | :published or :called_off              => true
  _           | _                                      => false
}
