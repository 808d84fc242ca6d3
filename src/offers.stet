// What would come of a request for a shift. The page is told this beforehand, and the request
// itself asks again, so the page only offers what the server would accept.
import ../share/duty { Duty }
import ../share/shift { Shift }
import ../share/slots { Minute }
import ../share/wording
import ./access
import ./bookings { Booking }
import ./gaps
import ./rota { Obstacle, Place }
import ./state { Nest, State }

pub type Offer = place | waiting_list(reason: Text) | refused(reason: Text)

const not_approved = "The coordinator hasn't approved you as a warden."

pub fn offer(
  db: State,
  member_id: Str,
  nest: Nest,
  shift: Shift,
  duty: Duty,
  now: Minute,
) -> Offer {
  // Once a shift has begun, nobody waits for it, and only a gap can be taken, though not to learn.
  claim if shift.slot * 180 <= now {
    result is :refused(_)
      or (result is :place
        and duty != :learner
        and now < shift.slot * 180 + 180
        and gaps.has_nobody(db, shift.nest_id, shift.slot))
  }

  if refusal(db, member_id, nest, shift, now) is some(reason) { return :refused(reason) }
  if not access.may_serve_as(db, member_id, duty) { return :refused(not_approved) }

  has_begun = slots.has_begun(shift.slot, now)
  if has_begun and duty is :learner {
    return :refused("A learner can't step in once a shift has begun.")
  }

  nearby = bookings.confirmed_around(db, shift).filter(it => not slots.has_ended(it.slot, now))
  wanted = Place { member_id, slot: shift.slot, duty, ticket: "" }
  match rota.obstacle(nearby, nest.cap(shift.point), wanted) {
    some(obstacle) if has_begun => :refused(explain(obstacle))
    some(obstacle) => :waiting_list(explain(obstacle))
    none => :place
  }
}

// Says why the member can't put their name down for any duty, or gives none if they can.
pub fn refusal(db: State, member_id: Str, nest: Nest, shift: Shift, now: Minute) -> Text? {
  if slots.has_ended(shift.slot, now) { return "This shift has ended." }
  if slots.has_begun(shift.slot, now)
      and not gaps.is_gap(db, shift.nest_id, nest, shift.slot, now) {
    return if gaps.is_covered(db, shift.nest_id, shift.slot) {
      "This shift has already begun, and is now covered."
    } else {
      "This shift has already begun."
    }
  }

  if not nest.is_watched(shift.slot) { return "The nest isn't watched at that time." }
  if nest.cap(shift.point) == 0 {
    return "This watch point is closed at the nest's present stage."
  }

  if db.bookings.get(bookings.key_of(shift, member_id)) is some(own) {
    if own.has_left() {
      return "You've left this shift, so you can't return to it at this watch point."
    }

    if not own.is_lapsed_wait(now) { return "Your name is already down for this shift." }
  }

  others = bookings.all_of_member_around(db, member_id, shift.slot)
    .filter(it => it.is_active(now) and not slots.has_ended(it.shift.slot, now))
  clash = (try others.first_where(it => it.shift.clashes_with(shift))).shift
  "This overlaps your {wording.hours(clash.slot)} shift at {db.place_name(clash)}."
}

// Says why the holder of a booking can't change it to this duty, or gives none if they can.
pub fn change_refusal(db: State, own: Booking, duty: Duty, now: Minute) -> Text? {
  claim (result is none)
    == (now < own.shift.slot * 180
      and own.standing is not :left(_)
      and (duty != :warden or db.wardens.row(own.member_id) is not none)
      and (duty != :learner or own.standing != :confirmed or has_other_warden(db, own)))

  if own.has_left() or slots.has_begun(own.shift.slot, now) {
    return "This shift has already begun, so your role can't be changed."
  }

  if not access.may_serve_as(db, own.member_id, duty) { return not_approved }
  if duty is not :learner or not own.is_confirmed() { return none }
  others = bookings.all_on_shift(db, own.shift).filter(it => it.member_id != own.member_id)
  if others.any(it => it.is_confirmed() and it.duty == :warden) { return none }
  "You'd lose your place, as a learner needs someone else confirmed as warden on this shift."
}

spec fn has_other_warden(db: State, own: Booking) -> Bool {
  any key: bookings.Key {
    (key.0, key.1, key.2) == (own.shift.nest_id, own.shift.slot, own.shift.point)
      and db.bookings.row(key) is some(it)
      and it.member_id != own.member_id
      and it.standing == :confirmed
      and it.duty == :warden
  }
}

table explain(obstacle: Obstacle) -> Str {
  :full          => "This shift is full."
  :full_at_start => "There's no room at the handover from the shift before."
  :full_at_end   => "There's no room at the handover to the next shift."
  :no_warden     => "A learner needs a warden, and this shift has none."
}
