// Mails each member the changes to their places, since someone who has been stood down may not look
// at the roster before setting out. A mail is made only from notices, so it never has directions.
import json { Json }
import printf
import server/backend { Tx }
import server/jobs
import ../share/news { headline }
import ../share/slots
import ../share/wording
import ./club_clock
import ./mail_settings { Mailer }
import ./member_mail
import ./state { database, Notice }

data Letter { member_id: Text, text: Text }

Letter is Json { is_saved = true }

data Mails {}

Mails is jobs.Queue {
  name = "change_mails"
  Value = Letter
}

pub fn queue(edit tx: Tx, member_id: Str, notices: [Notice]) {
  // Mail can arrive out of order, so each says when the change was made.
  heading: Text = "The roster changed on {wording.minute(club_clock.at(tx.now))}."
  text = ([heading] + notices.map(paragraph)).join("\n\n")
  Mails {}.add(edit tx, member_id, Letter { member_id, text })
}

// Members choose their own names, so a line break in one mustn't start a paragraph of its own.
fn paragraph(notice: Notice) -> Text {
  had_begun = slots.has_begun(notice.slot, club_clock.at(notice.at))
  lines: List<Text> = [
    "{wording.shift(notice.slot)} at {notice.place_name}",
    "{headline(notice.news, had_begun)}. {notice.cause}",
  ]

  lines.map(printf.replace_control_chars).join("\n")
}

// Sends them until the server stops.
pub fn send_all() {
  mailer = mail_settings.mailer() catch _ { return }
  Mails {}.run_calls(database, :one_peer, job => send(mailer, job))
}

fn send(mailer: Mailer, job: jobs.Job<Letter>) {
  member = database.members().get(job.value.member_id) else return

  // Only the sample's members have shifts without having accepted an invitation.
  if member.invited { return }

  text: Text = "{job.value.text}\n\nYour shifts as they stand now: {mailer.site_url}\n"
  member_mail.send(mailer, job.idempotency_key, member, "A change to your nest watch shifts", text)
}
