// Watchers wanted: the gaps of the next seven days that a member could fill.
import server/backend { Now, User }
import ../share/shift { Shift }
import ../share/slots { Minute, Slot }
import ./club_clock
import ./gaps { Gap }
import ./offers
import ./state { State }

pub data OpenPoint { key point: Int, name: Text }

pub data Wanted {
  nest_id: Text,
  nest_name: Text,
  slot: Slot,
  is_under_way: Bool,
  points: List<OpenPoint>,
}

export query list(user: User, db: State, now: Now) -> List<Wanted> {
  minute = club_clock.at(now)
  var found = List<Wanted>()
  for gap in gaps.in_next_week(db, minute) {
    Gap { nest_id, nest, slot } = gap
    var points = List<OpenPoint>()
    for point, it in nest.points {
      if is_open_to(db, user.id, gap, point, minute) {
        points.push(OpenPoint { point, name: it.name })
      }
    }

    if points.is_empty() { continue }
    is_under_way = slots.has_begun(slot, minute)
    found.push(Wanted { nest_id, nest_name: nest.details.name, slot, is_under_way, points })
  }

  found
}

// Whether a gap of the next seven days is on this member's list.
pub fn is_listed_for(db: State, member_id: Str, gap: Gap, now: Minute) -> Bool {
  claim result == could_take(db, member_id, gap, now)

  for point in 0..gap.nest.points.size {
    if is_open_to(db, member_id, gap, point, now) { return true }
  }

  false
}

// `shifts.ask` goes by the same offer.
pub spec fn could_take(db: State, member_id: Str, gap: Gap, now: Minute) -> Bool {
  any point in 0..gap.nest.points.size {
    offers.offer(
      db,
      member_id,
      gap.nest,
      Shift { nest_id: gap.nest_id, point, slot: gap.slot },
      :recorder,
      now,
    ) is :place
  }
}

// Whether the member would be confirmed at once as a recorder at that watch point.
fn is_open_to(db: State, member_id: Str, gap: Gap, point: Int, now: Minute) -> Bool {
  shift = Shift { nest_id: gap.nest_id, point, slot: gap.slot }
  offers.offer(db, member_id, gap.nest, shift, :recorder, now) is :place
}
