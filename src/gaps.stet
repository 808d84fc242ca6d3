// A gap is a nest's shift that needs a watcher. It's within the watch hours, its three hours aren't
// over, and nobody holds a confirmed place on it at any watch point.
import ../share/slots { Minute, Slot }
import ./bookings
import ./state { Nest, State }

pub fn is_gap(db: State, nest_id: Str, nest: Nest, slot: Slot, now: Minute) -> Bool {
  nest.details.is_watched(slot) and slot >= slots.current(now) and not is_covered(db, nest_id, slot)
}

pub fn is_covered(db: State, nest_id: Str, slot: Int) -> Bool {
  bookings.between(db, nest_id, slot, slot).any(it => it.is_confirmed())
}
