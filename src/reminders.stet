// Reminds the members who haven't nominated. Their number would tell a clerk how many ballots there
// are, so no reply depends on it until the count is published, even if it's zero.
import calls
import server/backend { After, Staff, Tx }
import ./access
import ./account_mail
import ./reminder_mail { Letter, in_utc }
import ./state { Reminder, State }

pub data ShownReminder { sent_at: Moment, recipients: Size? }

// Gives the oldest first.
export query list(_clerk: Staff, db: State, id: Text) -> List<ShownReminder> {
  is_published = access.award(db, id).stage == :published
  (db.reminders.get(id) else []).map(reminder => ShownReminder {
    sent_at: reminder.sent_at,
    recipients: if is_published { reminder.recipients } else { none },
  })
}

// Checking the mail settings needs a port, so Sending's `save` is the transaction.
export mutation send(_: Staff, id: Text) -> After<Sending, ()> {
  account_mail.check_can_send()
  After(Sending { id })
}

data Sending { id: Text }

Sending is backend.Change {
  fn save(self, _clerk: Staff, edit db: State, edit tx: Tx) {
    details = access.award_taking_ballots(db, @id, tx.now).details
    earlier = db.reminders.get(@id) else []
    if earlier.last() is some(last) and tx.now < last.sent_at + 24h {
      fail too_soon(last.sent_at + 24h)
    }

    recipients = access.yet_to_nominate(db, @id, tx.members.list().items)
    db.reminders.put(@id, earlier + [Reminder { sent_at: tx.now, recipients: recipients.size }])
    for member in recipients {
      reminder_mail.post(edit tx, Letter {
        address: member.name,
        award_id: @id,
        award_name: details.name,
        deadline: details.deadline,
      })
    }
  }
}

// The time is rounded up, so that a clerk who comes back then isn't refused again.
fn too_soon(next: Moment) -> calls.CallError {
  calls.invalid(
    "Reminders are at least 24 hours apart. The next can go on {in_utc(next.round_up(1m))}."
  )
}
