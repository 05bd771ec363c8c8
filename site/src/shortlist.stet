// A published shortlist.
import icons { Icon }
import locale
import ../../src/results { Fate, Outcome }
import ./shortlist_notes { RuledOutList }
import ./story_parts { Points, StoryName }

pub view Shortlist(id: Text, outcome: Outcome) {
  live chosen = outcome.fates.filter(fate => fate.left_in is none)
  live last_out = outcome.fates.first_where(fate => fate.left_in == outcome.round_count)
  live spelling_counts = outcome.fates.map(fate => fate.work.spellings.size)
    + outcome.ruled_out.map(entry => entry.work.spellings.size)

  <section class="card shortlist">
    <h2 class="eyebrow"><Icon name={icons.award}/>"The shortlist"</h2>
    if outcome.ballot_count == 0 {
      <p class="lead">"Nobody nominated anything, so the shortlist is empty."</p>
    } else if outcome.fates.is_empty() {
      <p class="lead">"Every work was ruled out, so the shortlist is empty."</p>
    }
    <ul>
      for fate in @chosen key fate.lot { <Finalist fate={fate}/> }
    </ul>
    <p class="muted">
      "In alphabetical order. Published {locale.moment_date(outcome.published_at, :long)}."
    </p>
  </section>
  if outcome.ended_by_lot and @last_out is some(unlucky) {
    <p class="alert warning">
      "The last place was a dead heat, and {unlucky.work.name.quoted()} left by lot."
    </p>
  }
  <LotNote id={id} outcome={outcome}/>
  if not outcome.ruled_out.is_empty() { <RuledOutList entries={outcome.ruled_out}/> }
  <dl class="stats">
    <div><dt>"Ballots"</dt><dd>"{outcome.ballot_count}"</dd></div>
    <div><dt>"Spellings"</dt><dd>"{@spelling_counts.sum()}"</dd></div>
    <div><dt>"Works"</dt><dd>"{outcome.fates.size + outcome.ruled_out.size}"</dd></div>
    <div><dt>"Rounds counted"</dt><dd>"{outcome.round_count}"</dd></div>
  </dl>
}

// Ties are common in a count, so this is quieter than the warning of a dead heat.
view LotNote(id: Text, outcome: Outcome) {
  latest = outcome.rounds_by_lot.last() else return
  leaver = outcome.fates.first_where(fate => fate.left_in == latest)
    else panic("a work leaves in every round")

  <p class="muted lot-note">
    if outcome.round_count == 1 {
      "The only round"
    } else {
      "{outcome.rounds_by_lot.size} of {outcome.round_count} rounds"
    }
    " needed the lot to settle a tie. "
    if outcome.rounds_by_lot.size == 1 { "That was " } else { "The latest was " }
    <a href="/awards/{id}/rounds?round={latest}">"round {latest}"</a>
    ", where {leaver.work.name.quoted()} left. Another draw might have given a different shortlist."
  </p>
}

view Finalist(fate: Fate) {
  <li>
    <StoryName story={fate.work.name}/>
    <p class="muted">
      "On {fate.ballots.with_noun("ballot", "ballots")}"
      if fate.is_mine { ", including yours" }
      " · "
      <Points parts={fate.points} has_noun={true}/>
    </p>
  </li>
}
