// Asks the clerk what to call a work, as they merge it or rename it.
import editing { Draft }
import widgets/dialog
import ../../share/story { Story, Work, reasons_among }
import ../../src/desk
import ./story_parts { StoryFields, StoryName }

// There are always two works or more.
pub view MergeDialog(id: Text, works: List<Work>, on.save, on.close) {
  live reasons = reasons_among(works)

  <NamingDialog
    id={id}
    works={works}
    heading="Merge into one work"
    accept="Merge"
    is_refused={@reasons.size > 1}
    on.save={on.save()}
    on.close={on.close()}
  >
    if @reasons.size > 1 {
      <p class="alert danger">
        "These works were ruled out for different reasons, so they can't be merged. Reinstate one first."
      </p>
    } else if @reasons.first() is some(reason) {
      <p class="alert warning">
        "Merging rules out {if works.size == 2 { "both" } else { "all" }} of these, for this reason: {reason}"
      </p>
    }
  </NamingDialog>
}

pub view RenameDialog(id: Text, work: Work, on.close) {
  <NamingDialog
    id={id}
    works={[work]}
    heading="Rename this work"
    accept="Rename"
    on.close={on.close()}
  />
}

// Gives these works one name. To the server, a renaming is a merge of one work.
view NamingDialog(
  id: Text,
  works: List<Work>,
  heading: Str,
  accept: Str,
  is_refused: Bool = false,
  children: view() = view() {},
  on.save,
  on.close,
) {
  // allow(unchecked-edit): the server refuses the name if any of `works` has changed.
  var name = Draft.of(fullest_name(works))

  <dialog.Dialog aria-label={heading} on.close={on.close()}>
    <form
      edits={edit @name}
      key={works[0].name.id()}
      data-never-store=""
      on.submit={
        await Server.desk.merge(id, works, form)
        on.save()
        on.close()
      }
    >
      <h2>{heading}</h2>
      <p class="muted">"Choose the spelling to publish, or type the right one."</p>
      <div class="row">
        for story in works.flat_map(work => work.spellings) key story.id() {
          <button
            type="button"
            class="choice"
            aria-label="Use {story.label()}"
            aria-pressed={@name.value() == story}
            on.click={@name.set(story)}
          >
            <StoryName story={story}/>
          </button>
        }
      </div>
      <StoryFields story={edit @name}/>
      children()
      <footer>
        <button class="primary" disabled={is_refused}>{accept}</button>
        <button type="button" on.click={on.close()}>"Cancel"</button>
      </footer>
    </form>
  </dialog.Dialog>
}

// People leave words out more often than they add them, so the longest name is the best guess.
fn fullest_name(works: [Work]) -> Story {
  works.max_by(work => work.name.label().size)?.name else panic("there's a work to name")
}
