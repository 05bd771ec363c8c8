// The lists that go below a shortlist.
import locale
import ../../share/story { Story }
import ../../src/results { RuledOut, ShownWithdrawal }
import ./story_parts { StoryName }

pub view Withdrawals(entries: List<ShownWithdrawal>) {
  <section class="withdrawals">
    <hgroup>
      <h2>"Withdrawn"</h2>
      <p>"Nothing was recounted."</p>
    </hgroup>
    <ol class="list">
      for entry in entries key entry.name.id() {
        <li>
          <div>
            <StoryName story={entry.name}/>
            <p>{entry.reason}</p>
            <small>
              "{locale.moment_date(entry.made_at, :long)} · "
              if entry.replacement is some(name) {
                "Replaced by {name.quoted()}"
              } else {
                "Not replaced"
              }
            </small>
          </div>
        </li>
      }
    </ol>
  </section>
}

pub view Reserves(names: List<Story>) {
  <section class="reserves">
    <hgroup>
      <h2>"Reserves"</h2>
      <p>"If a work is withdrawn, the first takes its place."</p>
    </hgroup>
    <ol class="list">
      for ahead, name in names key name.id() {
        <li><span class="muted">"{ahead + 1}"</span><div><StoryName story={name}/></div></li>
      }
    </ol>
  </section>
}

pub view RuledOutList(entries: List<RuledOut>) {
  <section class="ruled-out">
    <hgroup>
      <h2>"Ruled out"</h2>
      <p>"The clerk left these out of the count."</p>
    </hgroup>
    <ul class="list">
      for entry in entries key entry.work.name.id() {
        <li>
          <div><StoryName story={entry.work.name}/><p>{entry.work.ruling else ""}</p></div>
        </li>
      }
    </ul>
  </section>
}
