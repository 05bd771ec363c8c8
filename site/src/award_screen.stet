// An award's heading, and its first screen.
import ../../src/account
import ../../src/awards
import ../../src/ballots
import ../../src/results
import ./award_parts { StageBadge, TermsList }
import ./ballot { BallotAdvice, BallotPaper }
import ./layout { Shell, is_at }
import ./shortlist { Shortlist }

pub view AwardLayout(id: Text, children: view()) at "/awards/{id}" in Shell {
  live award = await Server.awards.one(id)
  live is_clerk = await Server.account.is_clerk()

  <title>{@award.details.name}</title>
  <main class="flow">
    <div class="masthead">
      <StageBadge award={@award}/>
      <h1>{@award.details.name}</h1>
      if not @award.details.guidance.is_blank() { <p class="lead">{@award.details.guidance}</p> }
      <TermsList award={@award}/>
    </div>
    if @award.stage == :published {
      <nav class="sections" aria-label="This award">
        <SectionLink href="/awards/{id}" segment={id}>"Shortlist"</SectionLink>
        <SectionLink href="/awards/{id}/rounds" segment="rounds">"Rounds"</SectionLink>
        <SectionLink href="/awards/{id}/works" segment="works">"All works"</SectionLink>
        if @is_clerk { <DeskLink id={id}/> }
      </nav>
    } else if @is_clerk {
      <nav class="sections" aria-label="This award">
        <SectionLink href="/awards/{id}" segment={id}>"Your ballot"</SectionLink>
        <DeskLink id={id}/>
      </nav>
    }
    children()
  </main>
}

view SectionLink(segment: Str, children: view(), ...a) {
  <a aria-current={if is_at(segment) { "page" }} ...>
    children()
  </a>
}

view DeskLink(id: Text) {
  <SectionLink href="/awards/{id}/desk" segment="desk">"Clerk's desk"</SectionLink>
}

view AwardScreen(id: Text) at "/awards/{id}" in AwardLayout {
  live award = await Server.awards.one(id)
  live stories = await Server.ballots.mine(id)
  live outcome = await Server.results.outcome(id)
  live is_clerk = await Server.account.is_clerk()
  live ruled_out = (@outcome?.ruled_out else []).flat_map(entry => entry.work.spellings)

  if @outcome is some(outcome) {
    <Shortlist id={id} outcome={outcome} may_withdraw={@is_clerk}/>
  } else if @award.stage == :called_off {
    <p class="alert">"This award was called off, so its ballots will never be counted."</p>
  } else if not @award.is_open {
    <p class="alert">"The shortlist will appear here once the clerk has merged the titles."</p>
  }
  <div class="columns">
    <BallotPaper award={@award} stories={@stories} ruled_out={@ruled_out}/>
    if @award.is_open { <BallotAdvice/> }
  </div>
}
