// Reminds the members who haven't nominated. How many there are says how many ballots there are, so
// a reminder's reply is the same whoever it goes to, even if that's nobody.
import calls
import server/backend { After, Staff, Tx }
import ./access
import ./account_mail
import ./reminder_mail { Letter, in_utc }
import ./state { Reminder, State }

// Checking the mail settings needs a port, so Sending's `save` is the transaction.
export mutation send(_: Staff, id: Text) -> After<Sending, ()> {
  account_mail.check_can_send()
  After(Sending { id })
}

data Sending { id: Text }

Sending is backend.Change {
  fn save(self, _clerk: Staff, edit db: State, edit tx: Tx) {
    details = access.award_taking_ballots(db, @id, tx.now).details
    earlier = db.reminders.get(@id) else []
    if earlier.last() is some(last) and tx.now < last.sent_at + 24h {
      fail too_soon(last.sent_at + 24h)
    }

    recipients = access.yet_to_nominate(db, @id, tx.members.list().items)
    db.reminders.put(@id, earlier + [Reminder { sent_at: tx.now, recipients: recipients.size }])
    for member in recipients {
      reminder_mail.post(edit tx, Letter {
        address: member.name,
        award_id: @id,
        award_name: details.name,
        deadline: details.deadline,
      })
    }
  }
}

// The time is rounded up, so that a clerk who comes back then isn't refused again.
fn too_soon(next: Moment) -> calls.CallError {
  calls.invalid(
    "Reminders are at least 24 hours apart. The next can go on {in_utc(next.round_up(1m))}."
  )
}
