// The coordinator asks members for cover, at one nest or, if `nest_id` is none, at all of them.
import server/backend { After, Now, Staff, Tx }
import server/members { Member }
import ../share/slots { Minute }
import ./access
import ./account
import ./club_clock
import ./gap_mail
import ./gap_records
import ./gaps { Gap }
import ./mail_settings
import ./state { database, State }

// Two members can have the same name, so only the address shows who someone is.
pub data Recipient { key id: Text, name: Text, email: Text, gap_count: Int }

export query preview(staff: Staff, now: Now, nest_id: Text?) -> List<Recipient> {
  (db, minute) = (database.state(), club_clock.at(now))
  others = audience(db, database.members().list().items, staff)
  var counts = Map<Text, Int>()
  for gap in gaps_at(db, nest_id, minute) {
    for id in gap_records.people_to_ask(db, gap, others, minute) {
      counts.get_or_insert(id, 0) += 1
    }
  }

  others.filter_map(member => Recipient {
    id: member.id,
    name: account.name_of(db, member.id),
    email: member.name,
    gap_count: try counts.get(member.id),
  })
}

// Returns how many people were mailed. Nobody is asked twice, so this is refused if the mail
// couldn't go out.
export mutation send(_: Staff, nest_id: Text?) -> After<Appeal, Int> {
  mail_settings.check_can_send()
  After(Appeal { nest_id })
}

data Appeal { nest_id: Text? }

Appeal is backend.Change {
  fn save(self, staff: Staff, edit db: State, edit tx: Tx) -> Int {
    now = club_clock.at(tx.now)
    others = audience(db, tx.members.list().items, staff)
    var letters = Map<Text, List<Text>>()
    for gap in gaps_at(db, @nest_id, now) {
      line = gap_mail.line(gap)
      for id in gap_records.ask_about(edit db, gap, others, now) {
        letters.get_or_insert(id, []).push(copy line)
      }
    }

    for id, lines in letters { gap_mail.queue_appeal(edit tx, id, lines) }
    letters.size
  }
}

fn audience(db: State, everyone: [Member], sender: Staff) -> List<Member> {
  everyone.filter(member => member.id != sender.id and access.gets_appeals(db, member))
}

fn gaps_at(db: State, nest_id: Text?, now: Minute) -> List<Gap> {
  if nest_id is some(id) { _ = access.nest(db, id) }
  gaps.in_next_week(db, now).filter(gap => nest_id is none or nest_id == gap.nest_id)
}
