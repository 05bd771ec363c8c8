// The mail that reminds one member, and the queue in which it waits until the relay has taken it.
import error
import json { Json }
import smtp
import time
import zone
import server/backend { Tx }
import server/jobs
import server/mail
import ./mail_settings { Mailer }
import ./state { database }

// A letter holds all that its mail says, so every try sends the same one.
pub data Letter { address: Text, award_id: Text, award_name: Text, deadline: Moment? }
Letter is Json { is_saved = true }

data Letters {}

Letters is jobs.Queue {
  name = "reminders"
  Value = Letter
}

// The letter is saved with the rest of this change, or not at all.
pub fn post(edit tx: Tx, letter: Letter) { Letters {}.add(edit tx, letter.award_id, letter) }

// Sends the letters until the server stops. `account_mail.send_links` logs what's wrong with the
// settings.
pub fn send_letters() {
  (mailer, site_url) = mail_settings.read() catch _ { return }
  like_invitations = jobs.Options { waits: jobs.doubling(1s, 1h) }
  Letters {}.run_calls(
    database,
    :one_peer,
    job => send(mailer, site_url, job),
    options: like_invitations,
  )
}

// If a crash makes this send a mail twice, the key lets the mailbox hide the second.
fn send(mailer: Mailer, site_url: Href, job: jobs.Job<Letter>) {
  message = compose(job.value, mailer.sender, site_url)
  jobs.require_sent(mail.try_send_smtp(mailer.relay, job.idempotency_key, message))
}

fn compose(letter: Letter, sender: smtp.Address, site_url: Href) -> smtp.Mail {
  address = smtp.Address.parse_international(letter.address)
    else fail jobs.give_up(error.other("a member's address can't be mailed"))
  name = on_one_line(letter.award_name)
  link: Href = "{site_url}/awards/{letter.award_id}"
  when = if letter.deadline is some(deadline) { " The deadline is {in_utc(deadline)}." } else { "" }
  smtp.Mail {
    sender: smtp.Mailbox { name: "", address: sender },
    to: [smtp.Mailbox { name: "", address }],
    subject: "Reminder: {name}",
    text: "You haven't nominated yet for {name}.{when}\n\nTo nominate, open this link:\n{link}\n",
  }
}

// An award's name may have control characters, and a mail with one in its subject is never sent.
fn on_one_line(name: Str) -> Text {
  var line = ""
  for c in name.chars {
    line.push_char(if c is '\u{0}'..='\u{1f}' | '\u{7f}' { ' ' } else { c })
  }

  line
}

pub fn in_utc(moment: Moment) -> Text {
  // A deadline may be later than the year 9999, where `zone.format` stops.
  if moment.ms() > time.max_millis { return "{moment} (UTC)" }
  zone.format("%-d %B %Y at %H:%M UTC", moment)
}
