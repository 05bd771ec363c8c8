// How an award is described, both in the list and on its own screens.
import icons { Icon }
import locale
import ../../src/awards { ShownAward }

pub view StageBadge(award: ShownAward) {
  match award.stage {
    :nominating if award.is_open => <span class="badge success">"Open for nominations"</span>
    :nominating => <span class="badge warning">"The deadline has passed"</span>
    :merging => <span class="badge warning">"Titles are being merged"</span>
    :published => <span class="badge hue-1">"Shortlist published"</span>
    :called_off => <span class="badge">"Called off"</span>
  }
}

pub view TermsList(award: ShownAward) {
  <ul class="terms">
    <li>
      <Icon name={icons.pen_line}/>
      "{award.terms.ballot_size.with_noun("story", "stories")} on a ballot"
    </li>
    <li>
      <Icon name={icons.award}/>"{award.terms.places.with_noun("place", "places")} on the shortlist"
    </li>
    if award.stage == :nominating and award.details.deadline is some(deadline) {
      <li><Icon name={icons.clock}/>"Deadline {locale.date_time(deadline)}"</li>
    }
  </ul>
}
