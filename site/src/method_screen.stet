// Explains the count. The example's figures are checked in src/count.tests.
import icons { Icon }
import ./ballot { rounds_warning }
import ./layout { Shell }

view MethodScreen() at "/how-it-works" in Shell {
  <title>"How the count works"</title>
  <main class="flow narrow">
    <h1>"How the count works"</h1>
    <p class="lead">
      "In a plain count, a few friends who name the same stories can fill the whole shortlist. In this one, their stories have to compete with each other."
    </p>
    <ol>
      <li>
        <strong>"Titles are merged. "</strong>
        "The clerk confirms which spellings mean the same work, and rules out any that isn't eligible, without seeing counts or names."
      </li>
      <li>
        <strong>"Each ballot has one point, "</strong>
        "divided equally among its surviving works. Nothing is rounded."
      </li>
      <li>
        <strong>"The two works with the fewest points meet, "</strong>
        "and the one on fewer ballots leaves."
      </li>
      <li>
        <strong>"The points are divided again, "</strong>
        "round after round, until the shortlist remains."
      </li>
    </ol>
    <Example/>
    <section>
      <h2>"Ties"</h2>
      <p>
        "Among works with equal points, those on fewer ballots count as lower. If the two that meet are on equally many ballots, the one with fewer points leaves. Works that are level on both go by a lot, which is drawn at random as the count begins."
      </p>
    </section>
    <section>
      <h2>"Works that are ruled out"</h2>
      <p>
        "The count comes from the ballots as the clerk merged and ruled on them. A work that's ruled out is in no round, just as if nobody had named it, so each ballot shares its whole point among its other works. A ballot with no others is spent from the start."
      </p>
      <p>
        "The clerk has to give a reason, which is published with the shortlist. Rulings can't change after that."
      </p>
    </section>
    <section>
      <h2>"Withdrawals and reserves"</h2>
      <p>
        "A published count never changes, but its shortlist can. A clerk can withdraw a work from it, as when an author declines, and has to give a reason that every member can read. A withdrawal can't be undone."
      </p>
      <p>
        "The reserves are the works that left the count, with the last to leave first. The first reserve takes the withdrawn work's place, and if none is left, the place stays empty. Nothing is recounted, since a recount can cost another finalist their place."
      </p>
    </section>
    <section>
      <h2>"What the rounds can reveal"</h2>
      <p>{rounds_warning}</p>
    </section>
  </main>
}

view Example() {
  <section class="card stack">
    <h2 class="eyebrow"><Icon name={icons.users}/>"Ten members, three places"</h2>
    <p>
      "Four friends all name Iron, Legion and Starfall. Three other members name Moths, and three name Tides. A plain count would give the friends every place."
    </p>
    <ul class="list">
      <li>
        <div>
          <strong>"Round 1"</strong>
          <p>
            "The friends' stories have 1⅓ points each, while Moths and Tides have 3. So two of theirs meet, and one leaves."
          </p>
        </div>
      </li>
      <li>
        <div>
          <strong>"Round 2"</strong>
          <p>
            "Their other two now have 2 points each. That's still the fewest, so another leaves."
          </p>
        </div>
      </li>
      <li>
        <div>
          <strong>"The shortlist"</strong>
          <p>
            "The friends' last story has all 4 of their points, and takes its place beside Moths and Tides."
          </p>
        </div>
      </li>
    </ul>
  </section>
}
