// The mail that tells a team about its round. It never has points or amounts in it, since mail
// isn't private.
import error
import json { Json }
import smtp
import server/jobs
import server/mail
import server/private_rows
import server/saved_state { Tx }
import ../share/terms { Seat }
import ./deal { Deal }
import ./mail_settings
import ./state { database }

pub type Topic = asked | reminded | team_changed | closed | reminded_to_update | corrected
pub Topic is Json

data Notice { deal_id: Text, person_id: Text, topic: Topic }
Notice is Json { is_saved = true }

data Notices {}

Notices is jobs.Queue {
  name = "notices"
  Value = Notice
}

// The mail is only sent if the change that calls this is saved.
pub fn tell(edit tx: Tx, deal_id: Str, seats: [Seat], topic: Topic) {
  for seat in seats {
    Notices {}.add(edit tx, deal_id, Notice { deal_id, person_id: seat.person_id, topic })
  }
}

// Sends the mail until the server stops.
pub fn send_all() {
  Notices {}.run_calls(database, :one_peer, job => send(job.value))
}

// A notice may have waited, so this drops one that no longer applies.
fn send(notice: Notice) {
  claim never uses private_rows.read_as

  deal = database.state().deals.get(notice.deal_id) else return
  member = database.members().get(notice.person_id) else return
  is_too_late = deal.closed_at is not none and notice.topic is not (:closed | :corrected)
  if is_too_late or member.disabled or not deal.terms.names(member.id) { return }

  address =
    smtp.Address.parse_international(member.name) else fail jobs.give_up(error.other("bad address"))
  mailer = mail_settings.mailer()
  link: Href = "{mail_settings.site_url()}/deals/{notice.deal_id}"
  message = smtp.Mail {
    sender: smtp.Mailbox { name: "Credit for the Deal", address: mailer.sender },
    to: [smtp.Mailbox { name: "", address }],
    subject: "{deal.terms.lessee.words().list().join(" ")}: {subject_of(notice.topic)}",
    text: "{text_of(notice.topic, deal)}\n\n{link}\n",
  }

  with mail.Transport = mailer.relay { jobs.require_sent(mail.try_send("", message)) }
}

table subject_of(topic: Topic) -> Str {
  :asked              => "give your points"
  :reminded           => "your points are still wanted"
  :reminded_to_update => "please update your points"
  :team_changed       => "the team has changed"
  :closed             => "your award is ready"
  :corrected          => "the pool has been corrected"
}

fn text_of(topic: Topic, deal: Deal) -> Text {
  request: Text =
    "Please divide your hundred points among the others. The due date is {deal.terms.due_on}."
  carried = "An answer that was written for another team carries over until it's updated."
  match topic {
    :asked => "You've been named on this deal. {request}"
    :reminded => "{request} Without an answer, your slice is divided evenly."
    :reminded_to_update => "{carried} {request}"
    :team_changed => "Someone was added or removed. {carried} {request}"
    :closed => "The round has closed. Sign in to see your award."
    :corrected =>
      "The pool has been corrected, and the awards worked out again. Sign in to see yours."
  }
}
