// What a member is told when their place changes. Only `planning.replan` adds notices.
import server/backend { Tx, User }
import ../share/news { News }
import ../share/slots { Minute, Slot }
import ./access
import ./bookings { Booking }
import ./change_mail
import ./club_clock
import ./planning { Move }
import ./state { Notice, State }

// Why places are changing. `sentence` is for those who are affected, and `place` is the one that a
// member's request was about.
pub data Cause { sentence: Text, place: bookings.Key? = none }

// The mail is queued in the same change, so it's sent if, and only if, that is saved.
pub fn tell(edit db: State, edit tx: Tx, made: [Move], cause: Cause) {
  var by_member = Map<Text, List<Notice>>()
  for move in made {
    if is_own_doing(move, cause, tx.user_id) { continue }
    Booking { shift, member_id, .. } = move.booking
    by_member.get_or_insert(member_id, []).push(Notice {
      at: tx.now,
      slot: shift.slot,
      place_name: db.place_name(shift),
      news: move.news,
      cause: cause.sentence,
    })
  }

  for member_id, theirs in by_member {
    for notice in theirs { db.notices.insert((member_id, tx.new_id()), notice) }
    change_mail.queue(edit tx, member_id, theirs)
  }
}

// You aren't told about the place of yours that your request was about, or one that you cancelled,
// as the coordinator may by shortening the hours. You're told about any other.
fn is_own_doing(move: Move, cause: Cause, user_id: Str) -> Bool {
  move.booking.member_id == user_id
    and (cause.place == move.booking.key() or move.news is :cancelled)
}

pub data Change {
  key id: Text,
  at: Minute,
  slot: Slot,
  place_name: Text,
  news: News,
  cause: Text,
  is_read: Bool,
}

const read_notices_shown = 20

// Gives every unread notice and the latest of the others, newest first.
export query mine(user: User, db: State) -> List<Change> {
  var changes = List<Change>(), read_count = 0
  for (id, notice) in access.own_notices(db, user).reversed() {
    Notice { at, slot, place_name, news, cause, is_read } = notice
    if is_read { read_count += 1 }
    if read_count > read_notices_shown { break }
    changes.push(Change { id, at: club_clock.at(at), slot, place_name, news, cause, is_read })
  }

  changes
}

// `newest_id` is the newest that the member was shown, so one that has come since stays unread.
export mutation mark_read(user: User, edit db: State, newest_id: Text) {
  for (id, notice) in access.own_notices(db, user) {
    if id <= newest_id and not notice.is_read {
      db.notices.put((user.id, id), Notice { ..notice, is_read: true })
    }
  }
}
