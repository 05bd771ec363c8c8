// The first screen, which lists the circle's awards.
import icons { Icon }
import ../../src/account
import ../../src/awards { ShownAward }
import ./award_parts { StageBadge, TermsList }
import ./layout { Shell }

view AwardsScreen() at "/" in Shell {
  live listed = await Server.awards.list()
  live is_clerk = await Server.account.is_clerk()

  <main class="flow">
    <header>
      <hgroup><h1>"Awards"</h1><p>"What the circle is reading, and what it has chosen."</p></hgroup>
      if @is_clerk {
        <a class="button primary" href="/new-award"><Icon name={icons.plus}/>"Open an award"</a>
      }
    </header>
    if @listed.is_empty() {
      <div class="empty">
        <Icon name={icons.book_open}/>
        <h2>"No awards yet"</h2>
        <p>"When a clerk opens one, you can nominate stories for it here."</p>
      </div>
    }
    <ul class="awards">
      for award in @listed { <AwardCard award={award}/> }
    </ul>
  </main>
}

view AwardCard(award: ShownAward) {
  <li class="card stack">
    <div><StageBadge award={award}/></div>
    <h2><a href="/awards/{award.id}">{award.details.name}</a></h2>
    <p class="muted">{award.details.guidance}</p>
    <TermsList award={award}/>
  </li>
}
