// The club's nests.
import calls { Seen }
import time { Date }
import server/backend { Now, Staff, Tx, User }
import ../share/nest { Breeding, Details, WatchPoint }
import ../share/slots
import ./access
import ./bookings
import ./club_clock
import ./gap_records
import ./safety
import ./state { Nest, State }

pub data ShownNest {
  key id: Text,
  version: Int,
  details: Details,
  points: List<WatchPoint>,
  breeding: Breeding,
}

pub fn shown(id: Str, saved: Nest) -> ShownNest {
  Nest { version, details, points, breeding, .. } = saved
  ShownNest { id, version, details, points, breeding }
}

export query list(_user: User, db: State) -> List<ShownNest> {
  db.nests.all().map(row => shown(row.key(), row.value()))
}

export query one(_user: User, db: State, id: Text) -> ShownNest { shown(id, access.nest(db, id)) }

// The club's date, which may not be the one on the coordinator's device.
export query today(_: Staff, now: Now) -> Date { slots.today(club_clock.at(now)) }

export mutation add(
  _: Staff,
  edit db: State,
  edit tx: Tx,
  details: Details,
  point: WatchPoint,
) -> Text {
  id = tx.new_id()
  db.nests.insert(id, Nest { details, points: [point] })
  id
}

export mutation remove(_: Staff, edit db: State, now: Now, seen: Seen<ShownNest>) {
  (id, minute) = (seen.value.id, club_clock.at(now))
  seen.check_unchanged(shown(id, access.nest(db, id)))
  if not bookings.coming_except_leavers(db, id, minute).is_empty() {
    fail calls.invalid("People still have shifts here. End its season first, so that they're told.")
  }

  _ = db.bookings.remove_range(:under(id))
  proof safety.emptied_nest_is_safe(db.bookings, old db.bookings, id, minute)

  _ = db.notes.remove_range(:under(id))
  _ = db.dropouts.remove_range(:under(id))
  gap_records.forget_nest(edit db, id)
  db.directions.remove(id)
  db.nests.remove(id)
}
