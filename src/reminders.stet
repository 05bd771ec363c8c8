// Reminds the members who haven't nominated. Their number would tell a clerk how many ballots there
// are, so no reply depends on it until the count is published, even if it's zero.
import calls
import server/backend { After, Staff, Tx }
import ./access
import ./mail_settings
import ./meaning { needs_reminding, own_paper, reminders_of }
import ./reminder_mail { Letter, in_utc }
import ./state { Reminder, State }

pub data ShownReminder { sent_at: Moment, recipients: Size? }

// Gives the oldest first.
export query list(_clerk: Staff, db: State, id: Text) -> List<ShownReminder> {
  spec saved = reminders_of(db, id)
  claim succeeds == (db.awards.row(id) is not none)
  claim if succeeds {
    result.size == saved.size and every i, shown in result {
      shown.sent_at == saved[i].sent_at
        and if db.awards.row(id)?.stage == :published {
          shown.recipients == saved[i].recipients
        } else {
          shown.recipients is none
        }
    }
  }

  is_published = access.award(db, id).stage == :published
  (db.reminders.get(id) else []).map(reminder => ShownReminder {
    sent_at: reminder.sent_at,
    recipients: if is_published { reminder.recipients } else { none },
  })
}

// Checking the mail settings needs a port, so Sending's `save` is the transaction.
export mutation send(_: Staff, id: Text) -> After<Sending, ()> {
  mail_settings.check_can_send()
  After(Sending { id })
}

data Sending { id: Text }

Sending is backend.Change {
  fn save(self, _clerk: Staff, edit db: State, edit tx: Tx) {
    spec was = reminders_of(old db, @id)
    spec wanted = (old tx).members.list().items.filter(it => needs_reminding(it, old db, @id))
    claim identical(db, State { ..old db, reminders: db.reminders })
    claim db.reminders.differs_only_at(old db.reminders, @id)
    claim succeeds
      == ((old db).awards.row(@id) is some(award)
        and award.is_open_at(old tx.now)
        and (was.last() is none or was.last() is some(last) and old tx.now - last.sent_at >= 24h))
    claim if succeeds {
      reminders_of(db, @id) == was + [Reminder { sent_at: old tx.now, recipients: wanted.size }]
    }

    // There's one letter for each of those members, and no other. A refusal posts none.
    claim reminder_mail.post.calls.size == if succeeds { wanted.size } else { 0 }
    claim before reminder_mail.post(_, letter) {
      wanted.get(reminder_mail.post.calls.size)?.name == letter.address
        and letter.award_id == @id
        and (old db).awards.row(@id) is some(award)
        and letter.award_name == award.details.name
        and letter.deadline == award.details.deadline
    }

    // Nobody is told that they haven't nominated when they have, or is nagged about it twice in a
    // day.
    claim before reminder_mail.post(_, letter) {
      any member in (old tx).members.list().items {
        member.name == letter.address and own_paper(old db, @id, member.id).is_empty()
      }
    }

    claim if are_a_day_apart(was) { are_a_day_apart(reminders_of(db, @id)) }

    details = access.award_taking_ballots(db, @id, tx.now).details
    earlier = db.reminders.get(@id) else []
    if earlier.last() is some(last) and tx.now < last.sent_at + 24h {
      fail too_soon(last.sent_at + 24h)
    }

    recipients = access.yet_to_nominate(db, @id, tx.members.list().items)
    db.reminders.put(@id, earlier + [Reminder { sent_at: tx.now, recipients: recipients.size }])
    for member in recipients {
      reminder_mail.post(edit tx, Letter {
        address: member.name,
        award_id: @id,
        award_name: details.name,
        deadline: details.deadline,
      })
    }
  }
}

spec fn are_a_day_apart(reminders: [Reminder]) -> Bool {
  every j in 0..reminders.size {
    every i in 0..j { reminders[j].sent_at - reminders[i].sent_at >= 24h }
  }
}

// The time is rounded up, so that a clerk who comes back then isn't refused again.
fn too_soon(next: Moment) -> calls.CallError {
  calls.invalid(
    "Reminders are at least 24 hours apart. The next can go on {in_utc(next.round_up(1m))}."
  )
}
