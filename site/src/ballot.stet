// A member's own ballot, which they can change while nominations are open.
import editing { Draft }
import icons { Icon }
import ../../share/likeness { Gist }
import ../../share/story { Story }
import ../../src/awards { ShownAward }
import ../../src/ballots
import ./layout { Field }
import ./story_parts { StoryFields, StoryName }

// `ruled_out` has every spelling of the works that a published count left out.
pub view BallotPaper(award: ShownAward, stories: List<Story>, ruled_out: List<Story>) {
  live room = award.terms.ballot_size - stories.size

  <section class="card stack wide ballot" data-never-store="">
    <header class="row">
      <h2>"Your ballot"</h2>
      <span class="end muted">"{stories.size} of {award.terms.ballot_size} named"</span>
    </header>
    <ul tabindex="-1">
      for story in stories key story.id() {
        <BallotLine award={award} story={story} is_ruled_out={ruled_out.has(story)}/>
      }
      if award.is_open and @room > 0 {
        <li><NominationForm id={award.id} is_last={@room == 1}/></li>
      }
    </ul>
    if award.is_open and first_repeat(stories) is some(repeat) {
      <p class="alert warning">
        "You may have named “{repeat.title}” twice. If it's the same work, it will count once."
      </p>
    }
    <p class="muted">
      if not award.is_open and stories.is_empty() {
        "You didn't nominate anything for this award."
      } else if not award.is_open {
        "Nominations have closed, so your ballot can't change."
      } else if @room == 0 {
        "Your ballot is full, and saved. You can change it until nominations close."
      } else {
        "Each story is saved as you add it. You needn't fill every line."
      }
    </p>
  </section>
}

// This goes by gists alone, so it finds fewer look-alikes than the desk does.
fn first_repeat(stories: [Story]) -> Story? {
  gists = stories.map(story => Gist(story.title))
  for i, gist in gists {
    if gists[..i].any(earlier => earlier.is_like(gist)) { return stories[i] }
  }

  none
}

view NominationForm(id: Text, is_last: Bool) {
  <form
    on.submit={
      has_more_lines = not is_last
      await Server.ballots.nominate(id, form)
      form.reset()
      if has_more_lines { Window.focus("new-title") }
    }
  >
    <Field label="Title" id="new-title" name="title" autocomplete="off" required/>
    <Field label="Author, if you remember" name="author" autocomplete="off"/>
    <div class="row"><button class="primary">"Nominate"</button></div>
  </form>
}

view BallotLine(award: ShownAward, story: Story, is_ruled_out: Bool) {
  var is_editing = false

  <li tabindex="-1">
    if @is_editing and award.is_open {
      <CorrectionForm id={award.id} story={story} on.close={@is_editing = false}/>
    } else {
      <StoryName story={story}/>
      if is_ruled_out { <span class="badge danger">"Ruled out"</span> }
      if award.is_open {
        <button class="ghost icon" aria-label="Edit {story.label()}" on.click={@is_editing = true}>
          <Icon name={icons.pencil}/>
        </button>
        <button
          class="ghost icon"
          aria-label="Remove {story.label()}"
          on.click={await Server.ballots.remove(award.id, story)}
        >
          <Icon name={icons.x}/>
        </button>
      }
    }
  </li>
}

view CorrectionForm(id: Text, story: Story, on.close) {
  var draft = Draft.of(story)

  <form
    edits={edit @draft}
    key={story.id()}
    on.submit={
      await Server.ballots.correct(id, story, form)
      on.close()
    }
  >
    <StoryFields story={edit @draft}/>
    <div class="row">
      <button class="primary">"Save"</button>
      <button type="button" on.click={on.close()}>"Cancel"</button>
    </div>
  </form>
}

pub const rounds_warning = "The published rounds never give names, but they can show which stories were named together. So someone who guesses that you named one story may work out your others."

pub view BallotAdvice() {
  <aside class="advice">
    <h3><Icon name={icons.eye}/>"The rounds can reveal your choices"</h3>
    <p>{rounds_warning}</p>
    <h3><Icon name={icons.spell_check}/>"Spell it as you remember it"</h3>
    <p>
      "The clerk confirms which spellings mean the same work. If you name a work twice, it counts once."
    </p>
    <h3><Icon name={icons.chart_pie}/>"You have one point"</h3>
    <p>
      "It's shared equally among your stories, so their order doesn't matter. When one leaves the count, its share goes to your others."
    </p>
    <h3><Icon name={icons.lock}/>"The clerk sees only titles"</h3>
    <p>"They get one alphabetical list, with no names and no counts."</p>
  </aside>
}
