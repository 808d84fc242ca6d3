// The coordinator's side of a nest's directions. Members get theirs from briefings.stet.
import calls { Edit }
import server/backend { Now, User }
import server/private_rows { Private }
import ../share/slots
import ./access
import ./account
import ./bookings
import ./club_clock
import ./state { database, State }

pub type DirectionsText = state.DirectionsText

// Two members can have the same name, so only the address shows who someone is.
pub data Reader { key id: Text, name: Text, email: Text }

// `readers` can read the text at the moment. `past_watchers` could for a shift that they kept, and
// `dropouts` for one that they didn't.
pub data Current {
  text: DirectionsText,
  readers: List<Reader>,
  past_watchers: List<Reader>,
  dropouts: List<Reader>,
}

export query current(user: User, now: Now, nest_id: Text) -> Current {
  (db, minute) = (database.state(), club_clock.at(now))
  text = access.directions_to_edit(db, user, nest_id, minute)
  due = bookings.coming_except_leavers(db, nest_id, minute)
    .filter(it => access.opens_directions(it, minute))
  kept = bookings.all_at_nest(db, nest_id)
    .filter(it => it.is_confirmed() and slots.has_ended(it.shift.slot, minute))
  Current {
    text,
    readers: identify(db, due.map(it => it.member_id)),
    past_watchers: identify(db, kept.map(it => it.member_id)),
    dropouts: identify(db, db.dropouts.all().under(nest_id).map(row => row.key().1)),
  }
}

// Someone whose invitation was withdrawn has no address.
fn identify(db: State, member_ids: [Text]) -> List<Reader> {
  var readers = List<Reader>()
  for id in Set.of(member_ids) {
    email = database.members().get(id)?.name else ""
    readers.push(Reader { id, name: account.name_of(db, id), email })
  }

  readers.sorted_by(it => (copy it.name, copy it.email))
}

export mutation write(
  user: User,
  edit db: State,
  now: Now,
  nest_id: Text,
  change: Edit<DirectionsText>,
) -> DirectionsText {
  text = change.over(access.directions_to_edit(db, user, nest_id, club_clock.at(now)))
  db.directions.put(nest_id, Private(nest_id, state.Directions { text }))
  text
}
