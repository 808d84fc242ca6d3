// Works out a nest's coming shifts after something has changed, and saves the difference. A preview
// and the change that follows it both use `plan`, so they can't disagree.
import server/backend { Tx }
import ../share/shift { Shift }
import ../share/slots { Minute }
import ./bookings { Booking, Standing }
import ./club_clock
import ./rota { Place }
import ./state { Nest, State }

// Returns all of the nest's coming bookings as they should now be.
pub fn plan(nest_id: Str, nest: Nest, wanted: [Booking], now: Minute) -> List<Booking> {
  var planned = List<Booking>()
  for point in 0..nest.points.size {
    here = wanted.filter(it => it.shift.point == point and nest.details.is_watched(it.shift.slot))
    confirmed = here.filter(it => it.is_confirmed()).map(it => it.place())
    queue =
      here.filter(it => not it.is_confirmed()).sorted_by(it => it.turn()).map(it => it.place())

    // It's too late to call anyone to a shift that has begun.
    too_late = queue.filter(it => slots.has_begun(it.slot, now))
    in_time = queue.filter(it => not slots.has_begun(it.slot, now))

    settled = rota.settle(nest.cap(point), confirmed, in_time)
    for place in settled.confirmed { planned.push(booking_for(nest_id, point, place, :confirmed)) }
    for turn, place in settled.waiting + too_late {
      planned.push(booking_for(nest_id, point, place, :waiting(turn)))
    }
  }

  planned
}

fn booking_for(nest_id: Str, point: Int, place: Place, standing: Standing) -> Booking {
  Place { member_id, slot, duty, ticket } = place
  Booking { shift: Shift { nest_id, point, slot }, member_id, duty, ticket, standing }
}

// What a plan does to one booking that was already there. `after` is none if it's removed.
pub data Move { before: Booking, after: Booking? }

pub fn moves(current: [Booking], planned: [Booking]) -> List<Move> {
  by_key = Map.of(planned, it => (it.key(), copy it))
  current
    .map(it => Move { before: it, after: by_key.get(it.key()) })
    .filter(it => it.after != it.before)
}

// Lets `change` edit the nest's coming bookings, and saves them with all that follows from that.
pub fn replan(edit db: State, edit tx: Tx, nest_id: Str, change: fn(edit List<Booking>)) {
  now = club_clock.at(tx.now)
  nest = db.nests.get(nest_id) else panic("the caller has found this nest")
  current = bookings.coming(db, nest_id, now)
  var wanted = copy current
  change(edit wanted)
  planned = plan(nest_id, nest, wanted, now)

  for move in moves(current, planned) {
    if move.after is none { db.bookings.remove(move.before.key()) }
  }

  for booking in planned {
    if db.bookings.get(booking.key()) != booking { db.bookings.put(booking.key(), booking) }
  }
}
