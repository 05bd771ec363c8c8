// An award's heading, and its first screen.
import ../../src/account
import ../../src/awards
import ../../src/ballots
import ./award_parts { StageBadge, TermsList }
import ./ballot { BallotAdvice, BallotPaper }
import ./layout { Shell, is_at }

pub view AwardLayout(id: Text, children: view()) at "/awards/{id}" in Shell {
  live award = await Server.awards.one(id)
  live is_clerk = await Server.account.is_clerk()

  <title>{@award.details.name}</title>
  <main class="flow">
    <div class="masthead">
      <StageBadge award={@award}/>
      <h1>{@award.details.name}</h1>
      if not @award.details.guidance.is_blank() { <p class="lead">{@award.details.guidance}</p> }
      <TermsList award={@award}/>
    </div>
    if @is_clerk and @award.stage is :nominating | :merging {
      <nav class="sections" aria-label="This award">
        <a href="/awards/{id}" aria-current={if is_at(id) { "page" }}>
          "Your ballot"
        </a>
        <a href="/awards/{id}/desk" aria-current={if is_at("desk") { "page" }}>
          "Clerk's desk"
        </a>
      </nav>
    }
    children()
  </main>
}

view AwardScreen(id: Text) at "/awards/{id}" in AwardLayout {
  live award = await Server.awards.one(id)
  live stories = await Server.ballots.mine(id)

  if @award.stage == :called_off {
    <p class="alert">"This award was called off, so its ballots will never be counted."</p>
  }
  <div class="columns"><BallotPaper award={@award} stories={@stories}/><BallotAdvice/></div>
}
