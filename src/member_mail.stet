// Queues mail to members, and sends it. change_mail.stet and gap_mail.stet say what has happened,
// and this adds the subject and the links.
import error
import json { Json }
import smtp
import server/backend { Tx }
import server/jobs
import server/mail
import server/members { Member }
import ./access
import ./mail_settings { Mailer }
import ./state { database, State }

pub table Kind | subject: Str {
  change       | "A change to your nest watch shifts"
  appeal       | "Watchers wanted"
  late_gap     | "A nest has lost its watcher"
}

Kind is Json

// A letter about a change is saved without its kind, which is how earlier releases have it.
data Letter { member_id: Text, kind: Kind = :change, text: Text }

Letter is Json {
  is_saved = true
  omits_defaults = true
}

// Mail that's waiting is saved under its queue's name, so keep both of these.
data ChangeMails {}
data GapMails {}

ChangeMails is jobs.Queue {
  name = "change_mails"
  Value = Letter
}

GapMails is jobs.Queue {
  name = "gap_mails"
  Value = Letter
}

// A queue's owners take turns. All appeals have one owner, so they hold up no news of a late gap.
pub fn queue(edit tx: Tx, member_id: Str, kind: Kind, text: Str) {
  letter = Letter { member_id, kind, text }
  match kind {
    :change => ChangeMails {}.add(edit tx, member_id, letter)
    :appeal => GapMails {}.add(edit tx, "appeals", letter)
    :late_gap => GapMails {}.add(edit tx, member_id, letter)
  }
}

// These send the mail until the server stops.
pub fn add_senders(edit router: backend.Router) {
  router.background(() => send_all(ChangeMails {}))
  router.background(() => send_all(GapMails {}))
}

fn send_all<Q: jobs.Queue of Letter>(waiting: Q) {
  mailer = mail_settings.mailer() catch _ { return }
  waiting.run_calls(database, :one_peer, job => send(mailer, job))
}

fn send(mailer: Mailer, job: jobs.Job<Letter>) {
  Letter { member_id, kind, text } = job.value
  member = database.members().get(member_id) else return
  if not should_get(database.state(), member, kind) { return }

  address =
    smtp.Address.parse_international(member.name) else fail jobs.give_up(error.other("bad address"))
  message = smtp.Mail {
    sender: smtp.Mailbox { name: "Nest Watch Roster", address: mailer.sender },
    to: [smtp.Mailbox { name: "", address }],
    subject: kind.subject,
    text: "{text}\n\n{links(kind, mailer.site_url)}\n",
  }

  with mail.Transport = mailer.relay {
    jobs.require_sent(mail.try_send(job.idempotency_key, message))
  }
}

// This is asked as the mail goes out, since it may have had to wait for the relay.
fn should_get(db: State, member: Member, kind: Kind) -> Bool {
  match kind {
    :change => not member.invited  // Only the sample's members have shifts without having joined.
    :appeal => access.gets_appeals(db, member)
    :late_gap => access.hears_of_late_gaps(member)
  }
}

fn links(kind: Kind, site_url: Href) -> Text {
  match kind {
    :change => "Your shifts as they stand now: {site_url}"
    :appeal => {
      wanted: Href = "{site_url}/wanted"
      account: Href = "{site_url}/account"
      """
        To take one, open your list as it stands now: {wanted}

        To stop these appeals, turn them off in your account: {account}
        """
    }
    :late_gap => {
      season: Href = "{site_url}/season"
      "The gaps as they stand now: {season}"
    }
  }
}
