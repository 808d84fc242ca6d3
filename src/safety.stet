// The brief's two rules about who is confirmed, as they're proved of the saved roster. They count
// by the clock, and know nothing of the rota. `State.rules` has every change prove `is_safe`.
import ../share/slots { Minute, Slot }
import ./bookings { Booking, Bookings, Key }
import ./rota { Rota }
import ./state { Nest, State }

pub spec fn is_safe(db: State, now: Minute) -> Bool {
  are_filed(db.bookings) and every nest_id: Text {
    is_nest_safe(db.bookings, nest_id, db.nests.row(nest_id), now)
  }
}

pub proof fn empty_roster_is_safe(now: Minute) { claim is_safe(State {}, now) }

// The club's clock goes back in the autumn, so this only asks that no ended shift begins again.
pub proof fn stays_safe_as_time_passes(db: State, now: Minute, later: Minute) {
  require is_safe(db, now)
  require every slot: Slot {
    if slots.has_ended(slot, now) { slots.has_ended(slot, later) }
  }

  claim is_safe(db, later)
}

// Each booking is saved under its own shift and member.
pub spec fn are_filed(saved: Bookings) -> Bool {
  every key: Key {
    if saved.row(key) is some(booking) { booking.key() == key }
  }
}

pub spec fn is_saved(saved: Bookings, booking: Booking) -> Bool {
  saved.row(booking.key()) == booking
}

pub spec fn is_nest_safe(saved: Bookings, nest_id: Text, nest: Nest?, now: Minute) -> Bool {
  opaque

  keeps_caps(saved, nest_id, nest, now) and learners_have_wardens(saved, nest_id, now)
}

// From now on, no crowd at a watch point is ever larger than its cap.
spec fn keeps_caps(saved: Bookings, nest_id: Text, nest: Nest?, now: Minute) -> Bool {
  every crowd: Crowd {
    if crowd.are_all_there()
        and every it in crowd.people { is_saved(saved, it) and is_coming(it, nest_id, now) } {
      crowd.people.size <= (nest?.cap(crowd.point) else 0)
    }
  }
}

// A limit on every crowd needs no count of the saved rows, and so shares none with the code.
pub data Crowd { people: List<Booking>, point: Int, minute: Minute }

// Whether they're different people, who are all confirmed at that watch point in that minute.
pub spec fn Crowd.are_all_there(self) -> Bool {
  opaque

  @people.all_distinct(it => it.member_id) and every it in @people {
    it.standing == :confirmed
      and it.shift.point == @point
      and it.shift.slot * 180 <= @minute < it.shift.slot * 180 + 195
  }
}

spec fn learners_have_wardens(saved: Bookings, nest_id: Text, now: Minute) -> Bool {
  every learner: Booking {
    if is_saved(saved, learner) and is_coming(learner, nest_id, now) and needs_warden(learner) {
      any warden: Booking { is_saved(saved, warden) and is_warden_of(warden, learner) }
    }
  }
}

pub spec fn is_coming(booking: Booking, nest_id: Str, now: Minute) -> Bool {
  booking.shift.nest_id == nest_id
    and now < booking.shift.slot * 180 + 195
    and booking.standing is not :left(_)
}

spec fn needs_warden(booking: Booking) -> Bool {
  booking.standing == :confirmed and booking.duty == :learner
}

spec fn is_warden_of(warden: Booking, learner: Booking) -> Bool {
  warden.shift == learner.shift and warden.standing == :confirmed and warden.duty == :warden
}

// ## From a plan to the saved rows

pub spec fn is_plan_safe(planned: [Booking], nest: Nest) -> Bool {
  spec are_caps_kept = every crowd: Crowd {
    if crowd.are_all_there() and every it in crowd.people { planned.has(it) } {
      crowd.people.size <= nest.cap(crowd.point)
    }
  }

  are_caps_kept and every learner in planned {
    if needs_warden(learner) {
      any warden in planned { is_warden_of(warden, learner) }
    }
  }
}

// Whether the nest's coming bookings are just these.
pub spec fn are_all_coming(listed: [Booking], saved: Bookings, nest_id: Str, now: Minute) -> Bool {
  (every it in listed { is_saved(saved, it) and is_coming(it, nest_id, now) })
    and every it: Booking {
      if is_saved(saved, it) and is_coming(it, nest_id, now) { listed.has(it) }
    }
}

pub spec fn differ_only_at_nest(after: Bookings, before: Bookings, nest_id: Str) -> Bool {
  every key: Key { key.0 == nest_id or after.row(key) == before.row(key) }
}

pub proof fn rota_is_safe(settled: Rota, planned: [Booking], nest_id: Str, nest: Nest, point: Int) {
  require settled.cap == nest.cap(point)
  require every it in planned { it.shift.nest_id == nest_id and it.shift.point == point }
  require every it in planned {
    if it.is_confirmed() { settled.confirmed.has(it.place()) }
  }

  require every place in settled.confirmed {
    any it in planned { it.is_confirmed() and it.place() == place }
  }

  claim is_plan_safe(planned, nest)

  prove every crowd: Crowd {
    if crowd.are_all_there() and every it in crowd.people { planned.has(it) } {
      crowd.people.size <= nest.cap(crowd.point)
    }
  } by {
    rota.crowd_is_counted(crowd.people.map(it => it.place()), settled.confirmed, crowd.minute / 180)
  }
}

pub proof fn saved_plan_is_safe(
  planned: [Booking],
  saved: Bookings,
  nest_id: Text,
  nest: Nest,
  now: Minute,
) {
  require is_plan_safe(planned, nest) and are_all_coming(planned, saved, nest_id, now)
  claim is_nest_safe(saved, nest_id, nest, now)
}

pub proof fn same_confirmed_are_safe(
  saved: Bookings,
  before: Bookings,
  nest_id: Text,
  nest: Nest,
  now: Minute,
) {
  require is_nest_safe(before, nest_id, nest, now)
  require every it: Booking {
    if it.standing == :confirmed { is_saved(saved, it) == is_saved(before, it) }
  }

  claim is_nest_safe(saved, nest_id, nest, now)
}

pub proof fn emptied_nest_is_safe(saved: Bookings, before: Bookings, nest_id: Text, now: Minute) {
  require differ_only_at_nest(saved, before, nest_id)
  require every key: Key { key.0 != nest_id or saved.row(key) is none }
  claim is_nest_safe(saved, nest_id, none, now)
}

// `about` has the prover use this by itself, so no mutation has to cite it.
pub proof fn other_nests_stay_safe(
  after: Bookings,
  before: Bookings,
  nest_id: Str,
  other_id: Text,
  other: Nest?,
  now: Minute,
) {
  require differ_only_at_nest(after, before, nest_id) and other_id != nest_id
  require is_nest_safe(before, other_id, other, now)

  about differ_only_at_nest(after, before, nest_id), is_nest_safe(after, other_id, other, now)
  claim is_nest_safe(after, other_id, other, now)
}
