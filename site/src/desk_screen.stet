// The clerk's desk, which offers whatever the award needs next.
import calls
import icons { Icon }
import router
import widgets/dialog
import ../../share/award { Status }
import ../../src/awards { ShownAward }
import ../../src/desk { Desk }
import ../../src/publishing
import ../../src/reminders
import ./award_forms { DetailsForm }
import ./award_screen { AwardLayout }
import ./desk_reminders { Reminders }
import ./desk_suggestions { Suggestions }
import ./desk_table { WorksTable }

view DeskScreen(id: Text) at "/awards/{id}/desk" in AwardLayout {
  live award = await Server.awards.one(id)
  live shown = await Server.desk.show(id)
  live sent = await Server.reminders.list(id)

  match @award.stage {
    :nominating => <div class="columns">
      <ClosingCard award={@award}/><DetailsForm award={@award}/>
    </div>
    :merging => {
      <PublishingCard id={id} shown={@shown}/>
      <Suggestions id={id} pairs={@shown.suggestions}/>
      <WorksTable id={id} works={@shown.works}/>
    }
    :published => <p class="alert success">
      <span>
        "The count is published. You can still withdraw a work from "
        <a href="/awards/{id}">"the shortlist"</a>"."
      </span>
    </p>
    :called_off => <p class="alert">"This award was called off."</p>
  }
  if @award.is_open or not @sent.is_empty() { <Reminders award={@award} sent={@sent}/> }
  if @award.stage is :nominating | :merging { <div><CallOffButton award={@award}/></div> }
}

fn status_of(award: ShownAward) -> Status { Status { details: award.details, stage: award.stage } }

view ClosingCard(award: ShownAward) {
  live decision = calls.deciding_on(status_of(award))

  action close() {
    skip if running

    early = if award.is_open and award.details.deadline is not none {
      "The deadline hasn't passed yet. "
    } else {
      ""
    }

    detail = "{early}Once you've seen the titles, nominations can't be reopened."
    if await dialog.confirm("Close nominations?", detail: detail, accept: "Close them") {
      await Server.desk.close_nominations(award.id, @decision.seen)
    }
  }

  <section class="card stack">
    <p class="eyebrow"><Icon name={icons.lock}/>"The ballots are sealed"</p>
    <h2>
      if award.is_open { "Members are still nominating" } else { "The deadline has passed" }
    </h2>
    <p class="muted">
      "When you close nominations, you'll get each spelling once, in alphabetical order, to merge. You won't see how often one was written, or by whom."
    </p>
    <div><button class="primary" on.click={close()}>"Close nominations"</button></div>
  </section>
}

view PublishingCard(id: Text, shown: Desk) {
  live decision = calls.deciding_on(shown.fingerprint)
  live spellings = shown.works.sum(work => work.spellings.size).with_noun("spelling", "spellings")
  live warning = if shown.suggestions.is_empty() { "" } else { "Some titles still look alike. " }

  action publish() {
    skip if running

    detail = "{@warning}Everyone sees the result at once, and the merges and rulings can't be changed afterward."
    if await dialog.confirm("Count and publish?", detail: detail, accept: "Publish") {
      await Server.publishing.publish(id, @decision.seen)
      router.push("/awards/{id}")
    }
  }

  <div class="card row">
    <hgroup>
      <h2>"{@spellings} of {shown.works.size.with_noun("work", "works")}"</h2>
      <p>"Each spelling is listed once, however many members wrote it."</p>
    </hgroup>
    <button class="primary end" on.click={publish()}>"Count and publish"</button>
  </div>
}

view CallOffButton(award: ShownAward) {
  live decision = calls.deciding_on(status_of(award))

  action call_off() {
    skip if running

    detail = "Its ballots will never be counted. This can't be undone."
    if await dialog.confirm(
      "Call off this award?",
      detail: detail,
      accept: "Call it off",
      is_destructive: true,
    ) {
      await Server.awards.call_off(award.id, @decision.seen)
    }
  }

  <button class="link muted" on.click={call_off()}>"Call off this award"</button>
}
