// One shift's sheet: who is on it, how full it is, and what the user can do about it.
import server/backend { User }
import ../share/duty { Duty }
import ../share/shift { Shift }
import ../share/slots { Minute }
import ./access
import ./bookings
import ./gaps
import ./offers { Offer }
import ./roster_names { Entry, Leaver }
import ./rota { Place }
import ./state { State }

pub data Choice { key duty: Duty, offer: Offer }

pub data RoleChoice { key duty: Duty, refusal: Text? }

// What the user can do about their own place on a shift.
pub type Options = choose(List<Choice>) | withdraw(Entry) | nothing(reason: Text)

pub data Sheet {
  place_name: Text,
  cap: Int?,      // none once the shift has ended, since the cap may have changed since
  at_start: Int,  // how many people are there at the handover
  at_end: Int,
  entries: List<Entry>,
  leavers: List<Leaver>,
  options: Options,
  role_choices: List<RoleChoice>,  // empty unless the user has a place whose role can be changed
  has_begun: Bool,
  may_remove_others: Bool,
}

pub fn for_user(db: State, user: User, shift: Shift, now: Minute) -> Sheet {
  nest = access.nest_of(db, shift)
  is_coming = not slots.has_ended(shift.slot, now)
  is_gap = gaps.is_gap(db, shift.nest_id, nest, shift.slot, now)

  // Someone whose wait has lapsed may step in to a gap like anyone else.
  options: Options = if is_coming
      and db.bookings.get(bookings.key_of(shift, user.id)) is some(own)
      and not own.has_left()
      and not (is_gap and own.is_lapsed_wait(now)) {
    :withdraw(roster_names.entry(db, own, now))
  } else if offers.refusal(db, user.id, nest, shift, now) is some(reason) {
    :nothing(reason)
  } else {
    :choose(Duty.all.map(duty => Choice {
      duty,
      offer: offers.offer(db, user.id, nest, shift, duty, now),
    }))
  }

  nearby = bookings.confirmed_around(db, shift)
  Sheet {
    place_name: db.place_name(shift),
    cap: if is_coming { nest.cap(shift.point) } else { none },
    at_start: at_handover(nearby, shift.slot, slots.start(shift.slot) + slots.handover_minutes),
    at_end: at_handover(nearby, shift.slot + 1, slots.end(shift.slot)),
    entries: bookings.on_shift_except_leavers(db, shift).map(it => roster_names.entry(db, it, now)),
    leavers: roster_names.leavers(db, shift),
    options,
    role_choices: role_choices(db, user, shift, now),
    has_begun: slots.has_begun(shift.slot, now),
    may_remove_others: is_coming and access.is_coordinator(user),
  }
}

fn role_choices(db: State, user: User, shift: Shift, now: Minute) -> List<RoleChoice> {
  if slots.has_begun(shift.slot, now) { return [] }
  own = db.bookings.get(bookings.key_of(shift, user.id)) else return []
  Duty.all.map(duty => RoleChoice { duty, refusal: offers.change_refusal(db, own, duty, now) })
}

// Someone who stepped in once the handover was over wasn't there for it.
fn at_handover(nearby: [Place], slot: Int, is_over_at: Minute) -> Int {
  rota.at_handover(nearby.filter(it => (it.stepped_in_at else 0) < is_over_at), slot)
}
