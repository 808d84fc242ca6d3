// Who may see and do what. Queries and mutations get their rows from these functions, and don't
// test the user themselves. The coordinator's own exports take `Staff`, which refuses anyone else.
import calls
import server/backend { User }
import ../share/duty { Duty }
import ../share/shift { Shift }
import ./bookings { Booking }
import ./roles
import ./state { Nest, Notice, State }

pub fn is_coordinator(user: User) -> Bool { roles.with_rank(user.role) is :coordinator }

pub fn may_serve_as(db: State, user: User, duty: Duty) -> Bool {
  duty != :warden or db.wardens.has(user.id)
}

// Every member may read every nest, since that leaves out where it is.
pub fn nest(db: State, id: Str) -> Nest {
  db.nests.get(id) else fail calls.not_found("That nest isn't on the roster.")
}

pub fn nest_of(db: State, shift: Shift) -> Nest {
  found = nest(db, shift.nest_id)
  if found.points.get(shift.point) is none {
    fail calls.not_found("That watch point isn't on the roster.")
  }

  found
}

pub fn own_bookings(db: State, user: User, first_slot: Int) -> List<Booking> {
  bookings.of_member(db, user.id, first_slot)
}

pub fn booking_to_remove(db: State, user: User, shift: Shift, member_id: Str) -> Booking {
  if member_id != user.id and not is_coordinator(user) {
    fail calls.forbidden("Only the coordinator can take someone else off a shift.")
  }

  db.bookings.get(bookings.key_of(shift, member_id))
    else fail calls.not_found("That name is no longer on this shift.")
}

// The user's notices with their ids, oldest first.
pub fn own_notices(db: State, user: User) -> List<(Text, Notice)> {
  db.notices.all().under(user.id).map(row => (row.key().1, row.value()))
}
