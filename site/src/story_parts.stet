// How a story and its points are shown, wherever they appear.
import editing { Draft }
import ../../share/points { as_mixed_number, one_point }
import ../../share/story { Reason, Story }
import ./layout { Field }

pub view StoryName(story: Story) {
  <span class="story">
    <cite>{story.title}</cite>
    if not story.author.is_empty() { <span class="author">" by {story.author}"</span> }
  </span>
}

// A table sorts text in the browser's order, which differs from the shortlist's. So a column of
// titles sorts by this text for each, which is its place in the alphabet.
pub fn alphabetical_places(names: [Story]) -> Map<Story, Text> {
  digits = "{names.size}".size
  var places = Map<Story, Text>()
  for place, name in names.sorted_by(it => it.sort_key()) { places[name] = place.zero_pad(digits) }
  places
}

// Shows nothing for a work that isn't ruled out.
pub view Ruling(ruling: Reason?) {
  reason = ruling else return

  <p class="ruling"><span class="badge danger">"Ruled out"</span>" {reason}"</p>
}

pub view StoryFields(edit story: Draft<Story>) {
  <Field label="Correct title" value={edit @story.title} autocomplete="off" required autofocus/>
  <Field label="Correct author" value={edit @story.author} autocomplete="off"/>
}

// Points are shown as exact fractions, so that a reader can check the sums.
pub view Points(parts: Int, has_noun: Bool = false) {
  live mixed = as_mixed_number(parts)

  <span class="points">
    if @mixed.numerator == 0 {
      "{@mixed.whole}"
    } else {
      if @mixed.whole > 0 { "{@mixed.whole} " }
      <span class="fraction">
        <sup>"{@mixed.numerator}"</sup>"/"<sub>"{@mixed.denominator}"</sub>
      </span>
    }
    if has_noun and 0 < parts <= one_point { " point" } else if has_noun { " points" }
  </span>
}
