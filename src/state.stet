// What the server saves, and the rules that it follows. Rows are held in memory, and each change is
// synced to a log on disk before the reply is sent.
import server/members
import server/private_rows { Private }
import server/saved_state
import server/store
import ../share/award { Details, Stage, Status, Terms }
import ../share/story { Reason, Story }
import ./count { Round }
import ./roles { Role }
import ./rules
import ./soundness { is_valid }

// A form shows the message that follows each `where`.
pub type UserName = Text
  where not it.is_blank() and it.char_count() <= 100, "Enter a name of up to 100 characters."

pub data Award { details: Details, terms: Terms, stage: Stage }

pub fn Award.status(self) -> Status { Status { details: @details, stage: @stage } }

// Whether its ballots can change.
pub fn Award.is_open_at(self, now: Moment) -> Bool {
  // The rules and the mutations both call this, so only these claims would notice a mistake in it.
  claim if @stage != :nominating { not result }
  claim if @details.deadline is some(deadline) and now >= deadline { not result }
  claim if @stage == :nominating
      and (@details.deadline is none or @details.deadline is some(deadline) and now < deadline) {
    result
  }

  if @details.deadline is some(deadline) and deadline <= now { return false }
  @stage == :nominating
}

pub data Ballot { stories: List<Story> }

// One way in which a story was written on the ballots. Spellings that count as the same name are
// one work, so no spelling can be in two works, or in none. Each has its work's ruling, so that
// goes with it through a renaming or a separation.
pub data Spelling { written: Story, counts_as: Story, ruling: Reason? = none }

// The names of two works that look alike, as they were when a clerk said that they're different.
pub data Distinction { first: Story, second: Story }

// The works are those that weren't ruled out, in the order of the lot. A round or a withdrawal
// refers to them by their places in it.
pub data Count { works: List<Story>, rounds: List<Round>, published_at: Moment }

pub data Withdrawal { work: Size, reason: Reason, made_at: Moment }

// `recipients` is how many members it went to. It would give away how many ballots there are, so no
// reply has it until the count is published.
pub data Reminder { sent_at: Moment, recipients: Size }

// What became of someone's latest invitation. invitations.stet keeps it up to date.
pub type Invitation = lasts_until(Moment) | ended

pub type State {
  // By user id.
  pub names: store.Table<Text, UserName> = store.Table(),
  pub awards: store.Table<Text, Award> = store.Table(),  // by id

  // By award and member.
  pub ballots: store.Table<(Text, Text), Private<Ballot>> = store.Table(),

  // By award and place in the alphabet, as the build that closed its nominations had that.
  pub spellings: store.Table<(Text, Int), Spelling> = store.Table(),

  // By award and id.
  pub distinctions: store.Table<(Text, Text), Distinction> = store.Table(),
  pub counts: store.Table<Text, Count> = store.Table(),  // by award

  // By award, in the order in which they were made.
  pub withdrawals: store.Table<Text, List<Withdrawal>> = store.Table(),

  // By award, oldest first.
  pub reminders: store.Table<Text, List<Reminder>> = store.Table(),

  // By user id. One that was sent before this table was added has no row.
  pub invitations: store.Table<Text, Invitation> = store.Table(),
}

pub State is store.Tables

pub const database = saved_state.Database<State>.new()

// Users sign in with an email address that they've shown is theirs. Their session is in a cookie.
pub const store_options: saved_state.Options = saved_state.Options {
  members: members.Options {
    token_transport: :cookie,
    names: :confirmed_emails,
    // Any admin can demote or disable the rest, so that one who leaves can be removed.
    top_role: Role.admin.rank(),
  },
}

pub State is saved_state.Stored {
  keeps_members = true
  keeps_jobs = true
  staff_role = Role.clerk.rank()  // The lowest rank for an export that takes `Staff`.

  // This runs after every change, whichever mutation or job made it. If a rule is broken,
  // nothing is saved. The rules are in rules.stet, under these subjects.
  fn rules(before: State, after: State, edit tx: saved_state.Tx) {
    rules.for_people(before, after, edit tx)
    rules.for_awards(before, after, edit tx)
    rules.for_ballots(before, after, edit tx)
    rules.for_merges_and_rulings(before, after, edit tx)
    rules.for_counts(before, after, edit tx)
    rules.for_withdrawals(before, after, edit tx)
    rules.for_reminders(before, after, edit tx)

    // A new table won't compile until it's listed here, so that it isn't left without a rule.
    State {
      names: _,
      awards: _,
      ballots: _,
      spellings: _,
      distinctions: _,
      counts: _,
      withdrawals: _,
      reminders: _,
      invitations: _,
    } = after

    // Every change keeps the rows sound by itself, so the audit below never refuses one.
    if not tx.skips_proof {
      proof soundness.untouched_awards(after, before)
      proved require if is_valid(before) { is_valid(after) }
    }
  }

  // This runs after the rules. A start also runs it on all the rows, if it has changed since they
  // were saved.
  fn invariants(before: State, after: State, edit checks: saved_state.Checks) {
    is_audited = soundness.audit_change(before, after)
    checks.guard_rule("an award's spellings, count and shortlist come from its ballots", is_audited)
    proved require if is_valid(before) and is_audited and checks.have_passed() { is_valid(after) }
  }
}

pub fn story_count(stored: Private<Ballot>) -> Int {
  stored.read(private_rows.read_as(stored.owner))?.stories.size else 0
}
