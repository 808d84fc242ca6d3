// The notes that watchers leave for whoever comes next.
import calls { Edit, Seen }
import server/backend { Now, Tx, User }
import server/private_rows { Private }
import ../share/shift { Shift }
import ../share/slots { Minute }
import ./access
import ./account
import ./bookings
import ./club_clock
import ./state { Note, State }

pub type NoteText = state.NoteText

pub data ShownNote { shift: Shift, author_id: Text, author: Text, text: NoteText }

fn shown(db: State, user: User, key: bookings.Key, now: Minute) -> ShownNote? {
  (nest_id, slot, point, author_id) = key
  text = try access.note(db, user, key, now)
  ShownNote {
    shift: Shift { nest_id, point, slot },
    author_id,
    author: account.name_of(db, author_id),
    text,
  }
}

// Gives the notes of the two latest shifts at a watch point that have any, the later first. It
// takes two, since the next watcher may write before the one they relieve does.
pub fn latest(db: State, user: User, nest_id: Str, point: Int, now: Minute) -> List<ShownNote> {
  latest_keys(db, nest_id, point).filter_map(key => shown(db, user, key, now))
}

fn latest_keys(db: State, nest_id: Str, point: Int) -> List<bookings.Key> {
  keys = db.notes.all().under(nest_id).keys().filter(((_, _, at_point, _)) => at_point == point)
  (_, last_slot, _, _) = keys.last() else return []
  slot_before = keys.last_where(((_, slot, _, _)) => slot < last_slot)?.1 else last_slot
  keys.filter(((_, slot, _, _)) => slot >= slot_before).sorted_by(((_, slot, _, _)) => -slot)
}

// A shift that the user can write about, with what they've written so far.
pub data OwnNote { shift: Shift, place_name: Text, text: NoteText }

export query to_write(user: User, db: State, now: Now) -> List<OwnNote> {
  minute = club_clock.at(now)
  recent = access.all_own_bookings(db, user, slots.current(minute) - 2 * slots.slots_per_day)
  recent.filter(it => access.may_write_note(it, minute)).map(it => OwnNote {
    shift: it.shift,
    place_name: db.place_name(it.shift),
    text: access.note(db, user, it.key(), minute) else "",
  })
}

// A blank text takes the note away.
export mutation write(
  user: User,
  edit db: State,
  now: Now,
  shift: Shift,
  change: Edit<NoteText>,
) -> NoteText {
  minute = club_clock.at(now)
  key = access.note_to_write(db, user, shift, minute)
  text = change.over(access.note(db, user, key, minute) else "")
  if text.is_blank() {
    db.notes.remove(key)
    return ""
  }

  db.notes.put(key, Private(user.id, Note { text }))
  text
}

const notes_in_log = 20

// Gives the coordinator a nest's latest notes, newest first. It has all that watchers are being
// shown, however old, so that she can remove any of those.
export query log(user: User, db: State, now: Now, nest_id: Text) -> List<ShownNote> {
  access.check_coordinator(user)
  var keys = db.notes.all().under(nest_id).reversed().limit(notes_in_log).keys()
  for point in 0..access.nest(db, nest_id).points.size {
    keys.append(latest_keys(db, nest_id, point).filter(key => not keys.has(key)))
  }

  keys.sorted().reversed().filter_map(key => shown(db, user, key, club_clock.at(now)))
}

// This is for a note that gives too much away.
export mutation remove(user: User, edit db: State, now: Now, seen: Seen<ShownNote>) {
  access.check_coordinator(user)
  key = bookings.key_of(seen.value.shift, seen.value.author_id)
  saved = shown(db, user, key, club_clock.at(now)) else return
  seen.check_unchanged(saved)
  db.notes.remove(key)
}
