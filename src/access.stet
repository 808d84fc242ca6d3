// Who may see and do what. Queries and mutations get their rows from these functions, and don't
// test the user themselves. The coordinator's own exports take `Staff`, which refuses anyone else.
import calls
import server/backend { User }
import server/members { Member }
import server/private_rows
import ../share/duty { Duty }
import ../share/shift { Shift }
import ../share/slots { Minute }
import ./bookings { Booking }
import ./roles { Role }
import ./safety
import ./state { DirectionsText, Nest, NoteText, Notice, State }

pub fn is_coordinator(user: User) -> Bool { roles.with_rank(user.role) is :coordinator }

// This is for an export that can't take `Staff`, since it needs the `User` to read private rows.
pub fn check_coordinator(user: User) {
  if not is_coordinator(user) { fail calls.forbidden("Only the coordinator can do that.") }
}

pub fn may_serve_as(db: State, member_id: Str, duty: Duty) -> Bool {
  duty != :warden or db.wardens.has(member_id)
}

// Every member may read every nest, since that leaves out where it is.
pub fn nest(db: State, id: Str) -> Nest {
  db.nests.get(id) else fail calls.not_found("That nest isn't on the roster.")
}

pub fn nest_of(db: State, shift: Shift) -> Nest {
  found = nest(db, shift.nest_id)
  if found.points.get(shift.point) is none {
    fail calls.not_found("That watch point isn't on the roster.")
  }

  found
}

pub fn all_own_bookings(db: State, user: User, first_slot: Int) -> List<Booking> {
  bookings.all_of_member(db, user.id, first_slot)
}

// A place that the user holds or waits for. Not even the coordinator gets someone else's.
pub fn own_booking(db: State, user: User, shift: Shift) -> Booking {
  db.bookings.get(bookings.key_of(shift, user.id))
    else fail calls.not_found("Your name isn't down for this shift.")
}

pub fn booking_to_remove(db: State, user: User, shift: Shift, member_id: Str) -> Booking {
  if member_id != user.id and not is_coordinator(user) {
    fail calls.forbidden("Only the coordinator can take someone else off a shift.")
  }

  db.bookings.get(bookings.key_of(shift, member_id))
    else fail calls.not_found("That name is no longer on this shift.")
}

// The user's notices with their ids, oldest first.
pub fn own_notices(db: State, user: User) -> List<(Text, Notice)> {
  db.notices.all().under(user.id).map(row => (row.key().1, row.value()))
}

fn can_sign_in(member: Member) -> Bool { not member.disabled and not member.invited }

pub fn is_serving_coordinator(member: Member) -> Bool {
  can_sign_in(member) and roles.with_rank(member.role) is :coordinator
}

// ## Mail about gaps

pub fn gets_appeals(db: State, member: Member) -> Bool {
  can_sign_in(member) and not db.appeals_off.has(member.id)
}

pub fn hears_of_late_gaps(member: Member) -> Bool { is_serving_coordinator(member) }

// ## Directions

// Whether a booking lets its holder read the directions to its nest.
pub fn opens_directions(booking: Booking, now: Minute) -> Bool {
  claim result == is_confirmed_by_tomorrow(booking, now)

  slot = booking.shift.slot
  booking.is_confirmed() and slots.minute_at(slots.eve_of(slot), 0) <= now < slots.end(slot)
}

// It's for a shift that begins no later than tomorrow, and began less than three and a quarter
// hours ago.
spec fn is_confirmed_by_tomorrow(booking: Booking, now: Minute) -> Bool {
  begins = booking.shift.slot * 180
  booking.standing == :confirmed and begins / 1440 <= now.floor_div(1440) + 1 and now < begins + 195
}

// Gives none if the user may not read them now. main.stet claims that there's no other way in.
pub fn directions(db: State, user: User, nest_id: Str, now: Minute) -> DirectionsText? {
  claim if result is not none { may_read_directions(db, user, nest_id, now) }
  claim if result is some(text) {
    text == (db.directions.row(nest_id)?.read(private_rows.read_as(nest_id))?.text else "")
  }

  // Those who may read them aren't refused, provided that the rows are under their own keys.
  claim if may_read_directions(db, user, nest_id, now)
      and safety.are_filed(db.bookings)
      and (db.directions.row(nest_id)?.owner else nest_id) == nest_id {
    result is not none
  }

  is_due = bookings.coming_except_leavers(db, nest_id, now).any(
    it => it.member_id == user.id and it.shift.nest_id == nest_id and opens_directions(it, now)
  )
  if not is_due and not is_coordinator(user) { return none }
  stored = db.directions.get(nest_id) else return ""
  stored.read(private_rows.read_as(nest_id))?.text
}

pub spec fn may_read_directions(db: State, user: User, nest_id: Str, now: Minute) -> Bool {
  user.role >= Role.coordinator.rank or any key: bookings.Key {
    db.bookings.row(key) is some(held)
      and held.member_id == user.id
      and held.shift.nest_id == nest_id
      and is_confirmed_by_tomorrow(held, now)
  }
}

pub fn directions_to_edit(db: State, user: User, nest_id: Str, now: Minute) -> DirectionsText {
  claim if user.role < Role.coordinator.rank { fails and directions never called }

  check_coordinator(user)
  _ = nest(db, nest_id)
  directions(db, user, nest_id, now) else panic("the coordinator may always read them")
}

// ## Notes

// Other people's notes are for the coordinator, and for those whose place at that very watch point
// has opened the directions.
pub fn are_notes_open(db: State, user: User, nest_id: Str, point: Int, now: Minute) -> Bool {
  claim if result { may_read_notes_at(db, user, nest_id, point, now) }

  is_coordinator(user)
    or all_own_bookings(db, user, slots.first_coming(now)).any(
      it => it.shift.nest_id == nest_id and it.shift.point == point and opens_directions(it, now)
    )
}

// Gives none unless the note is the user's own, or is open to them.
pub fn note(db: State, user: User, key: bookings.Key, now: Minute) -> NoteText? {
  claim if result is not none { may_read_note(db, user, key, now) }
  claim result is none or result == db.notes.row(key)?.read(private_rows.read_as(key.3))?.text

  // A note can give the way to the nest, so it never reaches someone who may not know that.
  claim if result is not none and key.3 != user.id { may_read_directions(db, user, key.0, now) }

  (nest_id, _, point, author_id) = key
  if author_id != user.id and not are_notes_open(db, user, nest_id, point, now) { return none }
  stored = try db.notes.get(key)
  stored.read(private_rows.read_as(author_id))?.text
}

pub spec fn may_read_note(db: State, user: User, note_key: bookings.Key, now: Minute) -> Bool {
  (nest_id, _, point, author_id) = note_key
  user.id == author_id or may_read_notes_at(db, user, nest_id, point, now)
}

pub spec fn may_read_notes_at(
  db: State,
  user: User,
  nest_id: Str,
  point: Int,
  now: Minute,
) -> Bool {
  user.role >= Role.coordinator.rank or any key: bookings.Key {
    db.bookings.row(key) is some(held)
      and held.member_id == user.id
      and held.shift.nest_id == nest_id
      and held.shift.point == point
      and is_confirmed_by_tomorrow(held, now)
  }
}

pub fn may_write_note(own: Booking, now: Minute) -> Bool {
  last_day = slots.days_after(slots.day_of(own.shift.slot), 1)
  had_place = own.is_confirmed() or own.has_left()
  had_place and slots.has_begun(own.shift.slot, now) and slots.today(now) <= last_day
}

pub fn note_to_write(db: State, user: User, shift: Shift, now: Minute) -> bookings.Key {
  key = bookings.key_of(shift, user.id)
  if db.bookings.get(key) is some(own) and may_write_note(own, now) { return key }
  fail calls.forbidden(
    "You can leave a note about your own shift, from its start until the end of the next day."
  )
}
