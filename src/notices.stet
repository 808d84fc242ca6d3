// What a member is told when their place changes. Only planning.stet adds a notice.
import server/backend { Tx, User }
import ../share/news { News }
import ../share/slots { Minute, Slot }
import ./access
import ./change_mail
import ./club_clock
import ./state { Notice, State }

// The mail is queued in the same change, so it's sent if, and only if, that is saved.
pub fn deliver(edit db: State, edit tx: Tx, member_id: Str, notices: [Notice]) {
  for notice in notices { db.notices.insert((member_id, tx.new_id()), notice) }
  change_mail.queue(edit tx, member_id, notices)
}

pub data Change {
  key id: Text,
  at: Minute,
  slot: Slot,
  place_name: Text,
  news: News,
  cause: Text,
  is_read: Bool,
}

const read_notices_shown = 20

// Gives every unread notice and the latest of the others, newest first.
export query mine(user: User, db: State) -> List<Change> {
  var changes = List<Change>(), read_count = 0
  for (id, notice) in access.own_notices(db, user).reversed() {
    Notice { at, slot, place_name, news, cause, is_read } = notice
    if is_read { read_count += 1 }
    if read_count > read_notices_shown { break }
    changes.push(Change { id, at: club_clock.at(at), slot, place_name, news, cause, is_read })
  }

  changes
}

// `newest_id` is the newest that the member was shown, so one that has come since stays unread.
export mutation mark_read(user: User, edit db: State, newest_id: Text) {
  for (id, notice) in access.own_notices(db, user) {
    if id <= newest_id and not notice.is_read {
      db.notices.put((user.id, id), Notice { ..notice, is_read: true })
    }
  }
}
