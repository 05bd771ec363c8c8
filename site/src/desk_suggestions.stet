// Asks the clerk about each pair of titles that look alike.
import ../../share/story { Work }
import ../../src/desk
import ../../src/suggestions { Suggestion }
import ./naming_dialogs { MergeDialog }
import ./story_parts { Ruling, StoryName }

pub view Suggestions(id: Text, pairs: List<Suggestion>) {
  var merging: List<Work> = []

  <section tabindex="-1">
    <hgroup>
      <h2>"Are these the same work?"</h2>
      <p>
        if pairs.is_empty() {
          "No more titles look alike. Read through the list below for any that were missed."
        } else {
          "These titles look alike, but count separately unless you merge them."
        }
      </p>
    </hgroup>
    if not pairs.is_empty() {
      <ul>
        for pair in pairs key "{pair.first.name.id()}\n{pair.second.name.id()}" {
          <Pair id={id} pair={pair} on.merge={@merging = [pair.first, pair.second]}/>
        }
      </ul>
    }
  </section>
  if not @merging.is_empty() {
    <MergeDialog id={id} works={@merging} on.close={@merging = []}/>
  }
}

view Pair(id: Text, pair: Suggestion, on.merge) {
  live both = "{pair.first.name.label()} and {pair.second.name.label()}"

  <li class="card pair">
    <div><StoryName story={pair.first.name}/><Ruling ruling={pair.first.ruling}/></div>
    <span class="muted wide-only" aria-hidden="true">"≈"</span>
    <div><StoryName story={pair.second.name}/><Ruling ruling={pair.second.ruling}/></div>
    <div class="row">
      <button aria-label="Same work: {@both}" on.click={on.merge()}>"Same work"</button>
      <button
        class="ghost"
        aria-label="Different: {@both}"
        on.click={await Server.desk.keep_apart(id, pair)}
      >
        "Different"
      </button>
    </div>
  </li>
}
