// The names on a shift, as the roster, a shift's sheet and My shifts all show them.
import ../share/duty { Duty }
import ../share/shift { Shift }
import ../share/slots { Minute }
import ./account
import ./bookings { Booking }
import ./state { State }

// A name on the roster. A withdrawal passes this back, so that someone who means to leave a waiting
// list doesn't give up a place that they've just been given, and nobody counts on a waiting list
// that has just lapsed.
pub data Entry {
  shift: Shift,
  key member_id: Text,
  name: Text,
  duty: Duty,
  is_confirmed: Bool,
  has_begun: Bool,
  stepped_in_at: Minute?,
}

pub fn entry(db: State, booking: Booking, now: Minute) -> Entry {
  Booking { shift, member_id, duty, stepped_in_at, .. } = booking
  Entry {
    shift,
    member_id,
    name: account.name_of(db, member_id),
    duty,
    is_confirmed: booking.is_confirmed(),
    has_begun: slots.has_begun(shift.slot, now),
    stepped_in_at,
  }
}

// Someone who left a shift after it had begun.
pub data Leaver { key member_id: Text, name: Text, duty: Duty, stepped_in_at: Minute?, at: Minute }

// They're in the order in which they left.
pub fn leavers(db: State, shift: Shift) -> List<Leaver> {
  var found = List<Leaver>()
  for Booking { member_id, duty, standing, stepped_in_at, .. } in bookings.all_on_shift(db, shift) {
    if standing is :left(at) {
      found.push(Leaver {
        member_id,
        name: account.name_of(db, member_id),
        duty,
        stepped_in_at,
        at,
      })
    }
  }

  found.sorted_by(it => it.at)
}
