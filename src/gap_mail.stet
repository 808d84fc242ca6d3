// The mail about gaps. It's made only from names and times, so it never has directions.
import json { Json }
import printf
import server/backend { Tx }
import server/jobs
import ../share/slots
import ../share/wording
import ./access
import ./club_clock
import ./gaps { Gap }
import ./mail_settings { Mailer }
import ./member_mail
import ./state { database }

type Kind = appeal | late_gap

Kind is Json

data Letter { member_id: Text, kind: Kind, text: Text }

Letter is Json { is_saved = true }

data Mails {}

Mails is jobs.Queue {
  name = "gap_mails"
  Value = Letter
}

// `lines` has one for each gap. All appeals have one owner, so they hold up no news of a late gap.
pub fn queue_appeal(edit tx: Tx, member_id: Str, lines: [Text]) {
  when = wording.minute(club_clock.at(tx.now))
  heading: Text =
    "Can you help? On {when} nobody was confirmed for these, and there was room for you:"
  text: Text = "{heading}\n\n{lines.join("\n")}"
  Mails {}.add(edit tx, "appeals", Letter { member_id, kind: :appeal, text })
}

// Tells the other coordinators of a gap that the user has just opened, if it's no later than
// tomorrow.
pub fn report_if_late(edit tx: Tx, gap: Gap, user_name: Str) {
  now = club_clock.at(tx.now)
  if slots.today(now) < slots.eve_of(gap.slot) { return }
  (name, when) = (printf.replace_control_chars(user_name), wording.minute(now))
  text: Text = "{name} withdrew on {when}, which leaves nobody on this shift:\n\n{line(gap)}"
  for member in tx.members.list().items {
    if member.id != tx.user_id and access.hears_of_late_gaps(member) {
      Mails {}.add(edit tx, member.id, Letter { member_id: member.id, kind: :late_gap, text })
    }
  }
}

pub fn line(gap: Gap) -> Text {
  "{wording.shift(gap.slot)} at {printf.replace_control_chars(gap.nest.details.name)}"
}

// Sends them until the server stops.
pub fn send_all() {
  mailer = mail_settings.mailer() catch _ { return }
  Mails {}.run_calls(database, :one_peer, job => send(mailer, job))
}

// A mail may have waited for the relay, so this asks again whether its reader should have it.
fn send(mailer: Mailer, job: jobs.Job<Letter>) {
  Letter { member_id, kind, text } = job.value
  member = database.members().get(member_id) else return
  match kind {
    :appeal => {
      if not access.gets_appeals(database.state(), member) { return }
      wanted: Href = "{mailer.site_url}/wanted"
      account: Href = "{mailer.site_url}/account"
      body: Text = """
        {text}

        To take one, open your list as it stands now: {wanted}

        To stop these appeals, turn them off in your account: {account}

        """
      member_mail.send(mailer, job.idempotency_key, member, "Watchers wanted", body)
    }
    :late_gap => {
      if not access.hears_of_late_gaps(member) { return }
      season: Href = "{mailer.site_url}/season"
      body: Text = "{text}\n\nThe gaps as they stand now: {season}\n"
      member_mail.send(mailer, job.idempotency_key, member, "A nest has lost its watcher", body)
    }
  }
}
