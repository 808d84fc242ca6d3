// Taking a shift, stepping in to one, joining its waiting list, changing role, and withdrawing.
import calls { Seen }
import server/backend { Now, Tx, User }
import ../share/duty { Duty }
import ../share/shift { Shift }
import ../share/slots { Minute }
import ./access
import ./account
import ./bookings { Booking }
import ./club_clock
import ./gap_mail
import ./gaps { Gap }
import ./offers { Offer }
import ./planning
import ./rota { Place }
import ./safety
import ./state { GapRecord, State }

// A name on the roster. A withdrawal passes this back, so that someone who means to leave a waiting
// list doesn't give up a place that they've just been given, and nobody counts on a waiting list
// that has just lapsed.
pub data Entry {
  shift: Shift,
  key member_id: Text,
  name: Text,
  duty: Duty,
  is_confirmed: Bool,
  has_begun: Bool,
  stepped_in_at: Minute?,
}

pub fn entry(db: State, booking: Booking, now: Minute) -> Entry {
  Booking { shift, member_id, duty, stepped_in_at, .. } = booking
  Entry {
    shift,
    member_id,
    name: account.name_of(db, member_id),
    duty,
    is_confirmed: booking.is_confirmed(),
    has_begun: slots.has_begun(shift.slot, now),
    stepped_in_at,
  }
}

pub fn entries(db: State, shift: Shift, now: Minute) -> List<Entry> {
  bookings.on_shift_except_leavers(db, shift).map(it => entry(db, it, now))
}

// Someone who left a shift after it had begun.
pub data Leaver { key member_id: Text, name: Text, duty: Duty, stepped_in_at: Minute?, at: Minute }

// They're in the order in which they left.
pub fn leavers(db: State, shift: Shift) -> List<Leaver> {
  var found = List<Leaver>()
  for Booking { member_id, duty, standing, stepped_in_at, .. } in bookings.all_on_shift(db, shift) {
    if standing is :left(at) {
      found.push(Leaver {
        member_id,
        name: account.name_of(db, member_id),
        duty,
        stepped_in_at,
        at,
      })
    }
  }

  found.sorted_by(it => it.at)
}

pub data Choice { key duty: Duty, offer: Offer }

pub data RoleChoice { key duty: Duty, refusal: Text? }

// What the user can do about their own place on a shift.
pub type Options = choose(List<Choice>) | withdraw(Entry) | nothing(reason: Text)

pub data Sheet {
  place_name: Text,
  cap: Int?,      // none once the shift has ended, since the cap may have changed since
  at_start: Int,  // how many people are there at the handover
  at_end: Int,
  entries: List<Entry>,
  leavers: List<Leaver>,
  options: Options,
  role_choices: List<RoleChoice>,  // empty unless the user has a place whose role can be changed
  has_begun: Bool,
  may_remove_others: Bool,
}

export query sheet(user: User, db: State, now: Now, shift: Shift) -> Sheet {
  (nest, minute) = (access.nest_of(db, shift), club_clock.at(now))
  is_coming = not slots.has_ended(shift.slot, minute)
  is_gap = gaps.is_gap(db, shift.nest_id, nest, shift.slot, minute)

  // Someone whose wait has lapsed may step in to a gap like anyone else.
  options: Options = if is_coming
      and db.bookings.get(bookings.key_of(shift, user.id)) is some(own)
      and not own.has_left()
      and not (is_gap and own.is_lapsed_wait(minute)) {
    :withdraw(entry(db, own, minute))
  } else if offers.refusal(db, user.id, nest, shift, minute) is some(reason) {
    :nothing(reason)
  } else {
    :choose(Duty.all.map(duty => Choice {
      duty,
      offer: offers.offer(db, user.id, nest, shift, duty, minute),
    }))
  }

  nearby = bookings.confirmed_around(db, shift)
  Sheet {
    place_name: db.place_name(shift),
    cap: if is_coming { nest.cap(shift.point) } else { none },
    at_start: at_handover(nearby, shift.slot, slots.start(shift.slot) + slots.handover_minutes),
    at_end: at_handover(nearby, shift.slot + 1, slots.end(shift.slot)),
    entries: entries(db, shift, minute),
    leavers: leavers(db, shift),
    options,
    role_choices: role_choices(db, user, shift, minute),
    has_begun: slots.has_begun(shift.slot, minute),
    may_remove_others: is_coming and access.is_coordinator(user),
  }
}

fn role_choices(db: State, user: User, shift: Shift, now: Minute) -> List<RoleChoice> {
  if slots.has_begun(shift.slot, now) { return [] }
  own = db.bookings.get(bookings.key_of(shift, user.id)) else return []
  Duty.all.map(duty => RoleChoice { duty, refusal: offers.change_refusal(db, own, duty, now) })
}

// Someone who stepped in once the handover was over wasn't there for it.
fn at_handover(nearby: [Place], slot: Int, is_over_at: Minute) -> Int {
  rota.at_handover(nearby.filter(it => (it.stepped_in_at else 0) < is_over_at), slot)
}

// Returns whether the place is confirmed. Without `may_wait`, or once the shift has begun, it's
// either confirmed or refused.
export mutation ask(
  user: User,
  edit db: State,
  edit tx: Tx,
  shift: Shift,
  duty: Duty,
  may_wait: Bool,
) -> Bool {
  (nest, now) = (access.nest_of(db, shift), club_clock.at(tx.now))
  match offers.offer(db, user.id, nest, shift, duty, now) {
    :refused(reason) => fail calls.invalid(reason)
    :waiting_list(reason) if not may_wait =>
      fail calls.invalid("{reason} You can join the waiting list instead.")
    else => {}
  }

  // The waiting list is closed once a shift has begun, so whoever steps in goes straight on.
  is_stepping_in = slots.has_begun(shift.slot, now)
  request = Booking {
    shift,
    member_id: user.id,
    duty,
    ticket: tx.new_id(),
    standing: if is_stepping_in { :confirmed } else { bookings.last_in_line },
    stepped_in_at: if is_stepping_in { now } else { none },
  }

  cause: Text = "{account.name_of(db, user.id)} joined as {duty.name}."
  planning.replan(edit db, edit tx, shift.nest_id, cause, coming => {
    coming.retain(it => it.key() != request.key())  // a wait that has lapsed
    coming.push(request)
  })

  db.bookings.get(request.key())?.is_confirmed() == true
}

// Changes the duty of the user's own place, which keeps its ticket and its turn. Returns whether
// the place is confirmed, as it may now be if they were only waiting for a warden.
export mutation change_role(
  user: User,
  edit db: State,
  edit tx: Tx,
  shift: Shift,
  duty: Duty,
) -> Bool {
  // No role changes but the user's own on this shift, and that only if it hasn't begun.
  claim if safety.are_filed((old db).bookings) {
    every key: bookings.Key {
      if db.bookings.row(key) is some(row) and (old db).bookings.row(key)?.duty != row.duty {
        key == (shift.nest_id, shift.slot, shift.point, user.id)
          and row.duty == duty
          and club_clock.at(old tx.now) < shift.slot * 180
      }
    }
  }

  _ = access.nest_of(db, shift)
  own = access.own_booking(db, user, shift)
  if offers.change_refusal(db, own, duty, club_clock.at(tx.now)) is some(reason) {
    fail calls.invalid(reason)
  }

  if duty == own.duty { return own.is_confirmed() }
  cause: Text = "{account.name_of(db, user.id)} changed role to {duty.name}."
  planning.replan(edit db, edit tx, shift.nest_id, cause, untold: own, coming => {
    for edit booking in coming {
      if booking == own { booking.duty = duty }
    }
  })

  db.bookings.get(own.key())?.is_confirmed() == true
}

export mutation withdraw(user: User, edit db: State, edit tx: Tx, seen: Seen<Entry>) {
  booking = access.booking_to_remove(db, user, seen.value.shift, seen.value.member_id)
  now = club_clock.at(tx.now)
  if slots.has_ended(booking.shift.slot, now) {
    fail calls.invalid("This shift has ended, so it stays on the record.")
  }

  if booking.has_left() {
    fail calls.not_found("That watcher has already left this shift, and stays on its record.")
  }

  current = entry(db, booking, now)
  if current.has_begun and not seen.value.has_begun {
    fail calls.invalid(
      "This shift has just begun, and its waiting list has lapsed. Please decide again."
    )
  }

  seen.check_unchanged(current)
  name = account.name_of(db, booking.member_id)
  cause: Text = if booking.member_id == user.id {
    "{name} withdrew."
  } else {
    "The coordinator took {name} off."
  }

  planning.replan(
    edit db,
    edit tx,
    booking.shift.nest_id,
    cause,
    coming => coming.retain(it => it != booking),
  )

  if booking.member_id == user.id and booking.is_confirmed() {
    report_gap(edit db, edit tx, booking)
  }
}

// Follows up someone's own withdrawal from a confirmed place, if it has opened a gap.
fn report_gap(edit db: State, edit tx: Tx, given_up: Booking) {
  Shift { nest_id, slot, .. } = given_up.shift
  (nest, now) = (access.nest(db, nest_id), club_clock.at(tx.now))
  if not gaps.is_gap(db, nest_id, nest, slot, now) { return }
  db.gap_records.put((nest_id, slot), GapRecord { opened_by: given_up.member_id })

  is_late = slots.eve_of(slot) <= slots.today(now)
  if not is_late { return }
  (gap, name) = (Gap { nest_id, nest, slot }, account.name_of(db, given_up.member_id))
  for member in tx.members.list().items {
    if member.id != given_up.member_id and access.hears_of_late_gaps(member) {
      gap_mail.queue_late_gap(edit tx, member.id, gap, name)
    }
  }
}
