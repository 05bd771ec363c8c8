// Steps through a published count. The round is in the address, so a member can link to it.
import icons { Icon }
import locale
import ../../share/points { share_among }
import ../../src/results
import ../../src/rounds { Duel, ShownRound, Standing }
import ./award_screen { AwardLayout }
import ./standings_table { StandingsTable }
import ./story_parts { Points, StoryName }

view RoundsScreen(id: Text, edit round: Int = 1) at "/awards/{id}/rounds" in AwardLayout {
  live shown = await Server.rounds.show(id, @round)
  live has_withdrawals = await Server.results.has_withdrawals(id)
  live end = @shown.round_count + 1

  <div class="row stepper">
    <h2 aria-live="polite">
      if @shown.duel is none {
        "Final standings"
      } else {
        "Round {@shown.number} of {@shown.round_count}"
      }
    </h2>
    <div class="controls">
      <button
        class="icon"
        aria-label="Previous round"
        disabled={@round <= 1}
        on.click={@round -= 1}
      >
        <Icon name={icons.chevron_left}/>
      </button>
      <input type="range" aria-label="Round" min="1" max={@end} value={edit @round}/>
      <button class="icon" aria-label="Next round" disabled={@round >= @end} on.click={@round += 1}>
        <Icon name={icons.chevron_right}/>
      </button>
    </div>
  </div>
  <div class="round">
    <div class="stack">
      if @shown.duel is some(duel) {
        <DuelCard duel={duel}/>
      } else if @has_withdrawals {
        <p class="alert">
          <span>
            "The count is over, and it chose the works that remain. "
            <a href="/awards/{id}">"The shortlist"</a>
            " has since changed."
          </span>
        </p>
      } else {
        <p class="alert success">"The count is over. The works that remain are the shortlist."</p>
      }
      <YourPoint standings={@shown.standings}/>
      <Balance shown={@shown}/>
    </div>
    <StandingsTable shown={@shown}/>
  </div>
}

view DuelCard(duel: Duel) {
  <div class="card stack duel">
    <h3 class="eyebrow">"The two with the fewest points"</h3>
    <Contender work={duel.rival}><span class="badge success">"Stays"</span></Contender>
    <Contender work={duel.leaver}><span class="badge danger">"Leaves"</span></Contender>
    <p class="verdict">{verdict(duel)}</p>
  </div>
}

view Contender(work: Standing, children: view()) {
  <div class="contender">
    <StoryName story={work.name}/>
    children()
    <p class="muted">
      <Points parts={work.points} has_noun={true}/>
      ", on {work.ballots.with_noun("ballot", "ballots")}"
    </p>
  </div>
}

fn verdict(duel: Duel) -> Text {
  Duel { leaver, rival, needed_lot } = duel
  leaves = "{leaver.name.quoted()} leaves"
  if (leaver.ballots, leaver.points) == (rival.ballots, rival.points) {
    return "They're level on ballots and on points, so {leaves} by lot."
  }

  lot = if needed_lot { " It was level with another work, and drew the lower lot." } else { "" }
  if leaver.ballots < rival.ballots { return "{leaves}, since it's on fewer ballots.{lot}" }
  "They're on equally many ballots, so {leaves} on points."
}

view YourPoint(standings: List<Standing>) {
  live titles = standings.filter(work => work.is_mine).map(work => work.name.quoted())

  <div class="note">
    <h3>"Your point"</h3>
    <p class="yours">
      match @titles.size {
        0 => "No work that's still in the count is on your ballot."
        1 => "All of it goes to {@titles[0]}."
        else => {
          <Points parts={share_among(@titles.size)}/>
          " each to {locale.list(@titles)}."
        }
      }
    </p>
  </div>
}

// The total is added up from the rows that are shown, so that it's a real check.
view Balance(shown: ShownRound) {
  <div class="note">
    <h3>"Nothing is lost"</h3>
    <p class="balance">
      "{shown.live_ballots.with_noun("ballot has", "ballots have")} a surviving work, and the table adds up to "
      <Points parts={shown.standings.sum(work => work.points)} has_noun={true}/>
      "."
      if shown.spent_ballots > 0 {
        " {shown.spent_ballots.with_noun("ballot has", "ballots have")} none left."
      }
    </p>
  </div>
}
