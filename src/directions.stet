// The coordinator's side of a nest's directions. Members get theirs from briefings.stet.
import calls { Edit }
import server/backend { Now, User }
import server/private_rows { Private }
import ./access
import ./account
import ./bookings
import ./club_clock
import ./state { State }

pub type DirectionsText = state.DirectionsText

// `readers` can read the text at the moment, and `dropouts` could for a shift that they didn't
// keep.
pub data Current { text: DirectionsText, readers: List<Text>, dropouts: List<Text> }

export query current(user: User, db: State, now: Now, nest_id: Text) -> Current {
  minute = club_clock.at(now)
  text = access.directions_to_edit(db, user, nest_id, minute)
  due = bookings.coming(db, nest_id, minute).filter(it => access.opens_directions(it, minute))
  ids = Set.of(due.map(it => it.member_id))
  var readers = List<Text>()
  for id in ids { readers.push(account.name_of(db, id)) }
  dropouts = db.dropouts.all().under(nest_id).map(row => account.name_of(db, row.key().1))
  Current { text, readers: readers.sorted(), dropouts: dropouts.sorted() }
}

export mutation write(
  user: User,
  edit db: State,
  now: Now,
  nest_id: Text,
  change: Edit<DirectionsText>,
) -> DirectionsText {
  text = change.over(access.directions_to_edit(db, user, nest_id, club_clock.at(now)))
  db.directions.put(nest_id, Private(nest_id, state.Directions { text }))
  text
}
