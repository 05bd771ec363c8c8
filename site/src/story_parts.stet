// How a story is shown and corrected, wherever it appears.
import editing { Draft }
import ../../share/story { Story }
import ./layout { Field }

pub view StoryName(story: Story) {
  <span class="story">
    <cite>{story.title}</cite>
    if not story.author.is_empty() { <span class="author">" by {story.author}"</span> }
  </span>
}

pub view StoryFields(edit story: Draft<Story>) {
  <Field label="Correct title" value={edit @story.title} autocomplete="off" required autofocus/>
  <Field label="Correct author" value={edit @story.author} autocomplete="off"/>
}
