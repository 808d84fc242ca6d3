// The calls about one shift: reading its sheet, asking for a place, changing role and withdrawing.
import calls { Seen }
import server/backend { Now, Tx, User }
import ../share/duty { Duty }
import ../share/shift { Shift }
import ../share/slots
import ./access
import ./account
import ./bookings { Booking }
import ./club_clock
import ./gap_mail
import ./gap_records
import ./gaps
import ./notices { Cause }
import ./offers
import ./planning
import ./roster_names { Entry }
import ./safety
import ./shift_sheet { Sheet }
import ./state { State }

export query sheet(user: User, db: State, now: Now, shift: Shift) -> Sheet {
  shift_sheet.for_user(db, user, shift, club_clock.at(now))
}

// Returns whether the place is confirmed. Without `may_wait`, or once the shift has begun, it's
// either confirmed or refused.
export mutation ask(
  user: User,
  edit db: State,
  edit tx: Tx,
  shift: Shift,
  duty: Duty,
  may_wait: Bool,
) -> Bool {
  (nest, now) = (access.nest_of(db, shift), club_clock.at(tx.now))
  match offers.offer(db, user.id, nest, shift, duty, now) {
    :refused(reason) => fail calls.invalid(reason)
    :waiting_list(reason) if not may_wait =>
      fail calls.invalid("{reason} You can join the waiting list instead.")
    else => {}
  }

  // The waiting list is closed once a shift has begun, so whoever steps in goes straight on.
  is_stepping_in = slots.has_begun(shift.slot, now)
  request = Booking {
    shift,
    member_id: user.id,
    duty,
    ticket: tx.new_id(),
    standing: if is_stepping_in { :confirmed } else { bookings.last_in_line },
    stepped_in_at: if is_stepping_in { now } else { none },
  }

  name = account.name_of(db, user.id)
  cause = Cause { sentence: "{name} joined as {duty.name}.", place: request.key() }
  planning.replan(edit db, edit tx, shift.nest_id, cause, coming => {
    coming.retain(it => it.key() != request.key())  // a wait that has lapsed
    coming.push(request)
  })

  db.bookings.get(request.key())?.is_confirmed() == true
}

// Changes the duty of the user's own place, which keeps its ticket and its turn. Returns whether
// the place is confirmed, as it may now be if they were only waiting for a warden.
export mutation change_role(
  user: User,
  edit db: State,
  edit tx: Tx,
  shift: Shift,
  duty: Duty,
) -> Bool {
  // No role changes but the user's own on this shift, and that only if it hasn't begun.
  claim if safety.are_filed((old db).bookings) {
    every key: bookings.Key {
      if db.bookings.row(key) is some(row) and (old db).bookings.row(key)?.duty != row.duty {
        key == (shift.nest_id, shift.slot, shift.point, user.id)
          and row.duty == duty
          and club_clock.at(old tx.now) < shift.slot * 180
      }
    }
  }

  // `State.rules` asks this of every change, and it's too slow to prove there for this one.
  claim if club_clock.at(old tx.now) returns now and safety.is_safe(old db, now) {
    safety.is_safe(db, now)
  }

  _ = access.nest_of(db, shift)
  own = access.own_booking(db, user, shift)
  if offers.change_refusal(db, own, duty, club_clock.at(tx.now)) is some(reason) {
    fail calls.invalid(reason)
  }

  if duty == own.duty { return own.is_confirmed() }
  name = account.name_of(db, user.id)
  cause = Cause { sentence: "{name} changed role to {duty.name}.", place: own.key() }
  planning.replan(edit db, edit tx, shift.nest_id, cause, coming => {
    for edit booking in coming {
      if booking == own { booking.duty = duty }
    }
  })

  db.bookings.get(own.key())?.is_confirmed() == true
}

export mutation withdraw(user: User, edit db: State, edit tx: Tx, seen: Seen<Entry>) {
  booking = access.booking_to_remove(db, user, seen.value.shift, seen.value.member_id)
  now = club_clock.at(tx.now)
  if slots.has_ended(booking.shift.slot, now) {
    fail calls.invalid("This shift has ended, so it stays on the record.")
  }

  if booking.has_left() {
    fail calls.not_found("That watcher has already left this shift, and stays on its record.")
  }

  current = roster_names.entry(db, booking, now)
  if current.has_begun and not seen.value.has_begun {
    fail calls.invalid(
      "This shift has just begun, and its waiting list has lapsed. Please decide again."
    )
  }

  seen.check_unchanged(current)
  name = account.name_of(db, booking.member_id)
  sentence: Text = if booking.member_id == user.id {
    "{name} withdrew."
  } else {
    "The coordinator took {name} off."
  }

  planning.replan(
    edit db,
    edit tx,
    booking.shift.nest_id,
    Cause { sentence, place: booking.key() },
    coming => coming.retain(it => it != booking),
  )

  gave_up_a_place = booking.member_id == user.id and booking.is_confirmed()
  if gave_up_a_place and gaps.at(db, booking.shift, now) is some(gap) {
    gap_records.note_opened(edit db, gap, user.id)
    gap_mail.report_if_late(edit tx, gap, name)
  }
}
