// A gap is a nest's shift that needs a watcher. It's within the watch hours, its three hours aren't
// over, and nobody holds a confirmed place on it at any watch point.
import unicode
import ../share/shift { Shift }
import ../share/slots { Minute, Slot }
import ./bookings
import ./state { Nest, State }

pub data Gap { nest_id: Text, nest: Nest, slot: Slot }

pub fn is_gap(db: State, nest_id: Str, nest: Nest, slot: Slot, now: Minute) -> Bool {
  nest.is_watched(slot) and slot >= slots.current(now) and not is_covered(db, nest_id, slot)
}

// The gap that a shift is part of, if there is one.
pub fn at(db: State, shift: Shift, now: Minute) -> Gap? {
  Shift { nest_id, slot, .. } = shift
  nest = try db.nests.get(nest_id)
  if is_gap(db, nest_id, nest, slot, now) { Gap { nest_id, nest, slot } } else { none }
}

pub fn is_covered(db: State, nest_id: Str, slot: Int) -> Bool {
  claim result != has_nobody(db, nest_id, slot)

  db.bookings.all().under((nest_id, slot)).values().any(it => it.is_confirmed())
}

pub spec fn has_nobody(db: State, nest_id: Str, slot: Int) -> Bool {
  every key: bookings.Key {
    if key.0 == nest_id and key.1 == slot { db.bookings.row(key)?.standing != :confirmed }
  }
}

// These are the season screen's seven days. The soonest is first, and then they go by nest name.
pub fn in_next_week(db: State, now: Minute) -> List<Gap> {
  this_slot = slots.current(now)
  var found = List<Gap>()
  for (nest_id, nest) in db.nests.all().to_list() {
    for slot in this_slot..this_slot + slots.slots_per_week {
      if is_gap(db, nest_id, nest, slot, now) { found.push(Gap { nest_id, nest, slot }) }
    }
  }

  found.sorted_by(gap => (gap.slot, unicode.lower(gap.nest.details.name)))
}
