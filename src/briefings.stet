// What a member needs to know before they set out, for each watch point where they're confirmed.
import time { Date }
import server/backend { Now, User }
import ../share/shift { Shift }
import ../share/slots
import ./access
import ./club_clock
import ./notes { ShownNote }
import ./state { State }

pub type Way = open(directions: Text) | opens_on(Date)

// `shift` is the member's next one there.
pub data Briefing { shift: Shift, place_name: Text, way: Way, notes: List<ShownNote> }

export query mine(user: User, db: State, now: Now) -> List<Briefing> {
  minute = club_clock.at(now)
  var briefings = List<Briefing>()
  for booking in access.own_bookings(db, user, slots.first_coming(minute)) {
    shift = booking.shift
    if not booking.is_confirmed() or briefings.any(it => it.shift.is_at_same_point(shift)) {
      continue
    }

    way: Way = match access.directions(db, user, shift.nest_id, minute) {
      some(text) => :open(text)
      none => :opens_on(slots.eve_of(shift.slot))
    }

    briefings.push(Briefing {
      shift,
      place_name: db.place_name(shift),
      way,
      notes: notes.latest(db, user, shift.nest_id, shift.point, minute),
    })
  }

  briefings
}
