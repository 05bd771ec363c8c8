// Where a clerk reminds the members who haven't nominated, and sees which reminders have gone.
import locale
import widgets/dialog
import widgets/toasts
import ../../src/awards { ShownAward }
import ../../src/reminders { ShownReminder }

pub view Reminders(award: ShownAward, sent: List<ShownReminder>) {
  action send() {
    skip if running

    detail =
      "Each member who hasn't nominated yet gets a mail. No other reminder can go for 24 hours."
    if await dialog.confirm("Send a reminder?", detail: detail, accept: "Send it") {
      await Server.reminders.send(award.id)
      toasts.show("The reminder is on its way.", kind: :success)
    }
  }

  <section class="reminders">
    <header>
      <hgroup>
        <h2>"Reminders"</h2>
        if sent.is_empty() {
          <p>"None has been sent."</p>
        } else if award.stage != :published {
          <p>
            "How many members each went to is sealed with the ballots, until a count is published."
          </p>
        }
      </hgroup>
      if award.is_open { <button on.click={send()}>"Send a reminder"</button> }
    </header>
    if not sent.is_empty() {
      <ol class="list">
        for place, reminder in sent key place {
          <li>
            <div>
              {locale.date_time(reminder.sent_at)}
              if reminder.recipients is some(count) {
                <small>"Sent to {count.with_noun("member", "members")}"</small>
              }
            </div>
          </li>
        }
      </ol>
    }
  </section>
}
