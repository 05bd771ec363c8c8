// A published shortlist.
import calls { Seen }
import icons { Icon }
import locale
import ../../share/story { Story }
import ../../src/results { Fate, Outcome }
import ../../src/withdrawing
import ./reason_dialog { ReasonDialog }
import ./shortlist_notes { Reserves, RuledOutList, Withdrawals }
import ./story_parts { Points, StoryName }

// A withdrawal that a clerk is being asked to confirm. It doesn't follow the shortlist, so the
// server refuses it if that changes.
data Proposal { name: Story, replacement: Story?, withdrawals_seen: Int }

fn propose(name: Story, outcome: Outcome) -> Proposal {
  Proposal {
    name,
    replacement: outcome.next_reserves.first(),
    withdrawals_seen: outcome.withdrawals.size,
  }
}

pub view Shortlist(id: Text, outcome: Outcome, may_withdraw: Bool) {
  var proposal: Proposal? = none
  live chosen = outcome.fates.filter(fate => fate.placing is :finalist | :called_up)
  live empty_places = outcome.withdrawals.count(entry => entry.replacement is none)
  live last_out = outcome.fates.first_where(fate => fate.left_in == outcome.round_count)
  live spelling_counts = outcome.fates.map(fate => fate.work.spellings.size)
    + outcome.ruled_out.map(entry => entry.work.spellings.size)

  <section class="card shortlist">
    <h2 class="eyebrow"><Icon name={icons.award}/>"The shortlist"</h2>
    if outcome.ballot_count == 0 {
      <p class="lead">"Nobody nominated anything, so the shortlist is empty."</p>
    } else if outcome.fates.is_empty() {
      <p class="lead">"Every work was ruled out, so the shortlist is empty."</p>
    }
    <ul>
      for fate in @chosen key fate.lot {
        <Finalist
          fate={fate}
          may_withdraw={may_withdraw}
          on.withdraw={@proposal = propose(fate.work.name, outcome)}
        />
      }
    </ul>
    if @empty_places > 0 {
      <p class="lead">
        "{@empty_places.with_noun("place is", "places are")} empty, since no reserve was left."
      </p>
    }
    <p class="muted">
      "In alphabetical order. Published {locale.moment_date(outcome.published_at, :long)}."
    </p>
  </section>
  if @proposal is some(proposal) {
    <WithdrawalDialog id={id} proposal={proposal} on.close={@proposal = none}/>
  }
  if outcome.ended_by_lot and @last_out is some(unlucky) and unlucky.placing == :reserve {
    <p class="alert warning">
      "The last place was a dead heat, and {unlucky.work.name.quoted()} left by lot."
    </p>
  }
  <LotNote id={id} outcome={outcome}/>
  <div class="columns">
    if not outcome.withdrawals.is_empty() { <Withdrawals entries={outcome.withdrawals}/> }
    if not outcome.next_reserves.is_empty() { <Reserves names={outcome.next_reserves}/> }
    if not outcome.ruled_out.is_empty() { <RuledOutList entries={outcome.ruled_out}/> }
  </div>
  <dl class="stats">
    <div><dt>"Ballots"</dt><dd>"{outcome.ballot_count}"</dd></div>
    <div><dt>"Spellings"</dt><dd>"{@spelling_counts.sum()}"</dd></div>
    <div><dt>"Works"</dt><dd>"{outcome.fates.size + outcome.ruled_out.size}"</dd></div>
    <div><dt>"Rounds counted"</dt><dd>"{outcome.round_count}"</dd></div>
  </dl>
}

// Ties are common in a count, so this is quieter than the warning of a dead heat.
view LotNote(id: Text, outcome: Outcome) {
  latest = outcome.rounds_by_lot.last() else return
  leaver = outcome.fates.first_where(fate => fate.left_in == latest)
    else panic("a work leaves in every round")

  <p class="muted lot-note">
    if outcome.round_count == 1 {
      "The only round"
    } else {
      "{outcome.rounds_by_lot.size} of {outcome.round_count} rounds"
    }
    " needed the lot to settle a tie. "
    if outcome.rounds_by_lot.size == 1 { "That was " } else { "The latest was " }
    <a href="/awards/{id}/rounds?round={latest}">"round {latest}"</a>
    ", where {leaver.work.name.quoted()} left. Another draw might have given a different shortlist."
  </p>
}

view Finalist(fate: Fate, may_withdraw: Bool, on.withdraw) {
  <li>
    <StoryName story={fate.work.name}/>
    <p class="muted">
      if fate.placing == :called_up { <span class="badge success">"Called up"</span> " " }
      "On {fate.ballots.with_noun("ballot", "ballots")}"
      if fate.is_mine { ", including yours" }
      if fate.placing == :finalist { " · " <Points parts={fate.points} has_noun={true}/> }
    </p>
    if may_withdraw {
      <button class="small" aria-label="Withdraw {fate.work.name.label()}" on.click={on.withdraw()}>
        "Withdraw"
      </button>
    }
  </li>
}

view WithdrawalDialog(id: Text, proposal: Proposal, on.close) {
  // allow(unchecked-edit): no refresh changes a Proposal.
  live seen = Seen.of(proposal.withdrawals_seen)

  <ReasonDialog
    question="Withdraw {proposal.name.quoted()}?"
    accept="Withdraw it"
    on.confirm={await Server.withdrawing.withdraw(id, proposal.name, @seen, value)}
    on.close={on.close()}
  >
    if proposal.replacement is some(name) {
      "{name.quoted()} will be called up in its place."
    } else {
      "No reserve is left, so its place will stay empty."
    }
    " Every member can read your reason, and this can't be undone."
  </ReasonDialog>
}
