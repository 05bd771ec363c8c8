// The lists that go below a shortlist.
import ../../src/results { RuledOut }
import ./story_parts { StoryName }

pub view RuledOutList(entries: List<RuledOut>) {
  <section class="ruled-out">
    <hgroup>
      <h2>"Ruled out"</h2>
      <p>"The clerk left these out of the count."</p>
    </hgroup>
    <ul class="list">
      for entry in entries key entry.work.name.id() {
        <li>
          <div><StoryName story={entry.work.name}/><small>{entry.work.ruling else ""}</small></div>
        </li>
      }
    </ul>
  </section>
}
