// The words and lemmas that planning.stet's claims use. None of this is ever run.
part of planning

proof fn same_places_are_same_people(
  planned: [Booking],
  here: [Booking],
  wanted: [Booking],
  nest_id: Str,
  point: Int,
) {
  require is_permutation(planned.map(it => it.place()), here.map(it => it.place()))
  require every it in planned { it.shift.nest_id == nest_id and it.shift.point == point }
  require every it in planned { not it.has_left() }
  require every it in here { it.shift.point == point and wanted.has(it) }
  claim are_from(planned, wanted, nest_id)
  claim if are_listed_once(here) { are_listed_once(planned) }

  permutation_distinct(
    planned.map(it => it.place()),
    here.map(it => it.place()),
    it => (it.member_id, it.slot),
  )
}

spec fn are_listed_once(listed: [Booking]) -> Bool {
  listed.all_distinct(it => (it.member_id, it.shift.slot, it.shift.point))
}

spec fn are_from(planned: [Booking], wanted: [Booking], nest_id: Str) -> Bool {
  every it in planned {
    it.shift.nest_id == nest_id and not it.has_left() and any source in wanted {
      source.place() == it.place() and source.shift.point == it.shift.point
    }
  }
}

// Whether `current` is the nest's coming bookings, and `wanted` could take their place.
pub spec fn may_replace(
  saved: Bookings,
  nest_id: Str,
  current: [Booking],
  wanted: [Booking],
  now: Minute,
) -> Bool {
  safety.are_filed(saved)
    and safety.are_all_coming(current, saved, nest_id, now)
    and wanted.all_distinct(it => it.key())
    and (every it in wanted { safety.is_coming(it, nest_id, now) })
    and keeps_arrivals(current, wanted, now)
}

// Whoever holds a place keeps their time of stepping in. Anyone else who is put straight on a shift
// is stepping in now.
pub spec fn keeps_arrivals(current: [Booking], wanted: [Booking], now: Minute) -> Bool {
  every it in wanted {
    (every was in current {
      if was.is_confirmed() and it.key() == was.key() { it.stepped_in_at == was.stepped_in_at }
    })
      and (not it.is_confirmed()
        or it.stepped_in_at == now
        or any was in current { was.is_confirmed() and it.key() == was.key() })
  }
}

// Whether each place on a shift that has begun is only confirmed if it already was.
spec fn calls_nobody_late(planned: [Booking], wanted: [Booking], now: Minute) -> Bool {
  every it in planned {
    if is_on_watch(it, now) {
      any source in wanted {
        source.is_confirmed()
          and source.place() == it.place()
          and source.shift.point == it.shift.point
      }
    }
  }
}

// Whether the nest's coming bookings are those `planned`, less any that lose a place while on
// watch.
pub spec fn is_carried_out(
  planned: [Booking],
  saved: Bookings,
  nest_id: Str,
  current: [Booking],
  now: Minute,
) -> Bool {
  every it: Booking {
    (safety.is_saved(saved, it) and safety.is_coming(it, nest_id, now))
      == (planned.has(it)
        and (it.is_confirmed()
          or not any was in current { was.key() == it.key() and is_on_watch(was, now) }))
  }
}

pub spec fn is_on_watch(booking: Booking, now: Minute) -> Bool {
  booking.standing == :confirmed and booking.shift.slot * 180 <= now
}

// ## The waiting list

// Of any two who now wait at a watch point, the one who was ahead still is.
pub spec fn keeps_turns(planned: [Booking], wanted: [Booking], now: Minute) -> Bool {
  every first in planned {
    every second in planned {
      if first.standing is :waiting(first_turn)
          and second.standing is :waiting(second_turn)
          and first.shift.point == second.shift.point
          and was_ahead(
            first.place(),
            second.place(),
            wanted.filter(it => it.shift.point == first.shift.point),
            now,
          ) {
        first_turn < second_turn
      }
    }
  }
}

// Someone confirmed is ahead of everyone waiting. A wait for a shift that has begun has lapsed.
spec fn was_ahead(first: Place, second: Place, listed: [Booking], now: Minute) -> Bool {
  any one in listed {
    any other in listed {
      one.place() == first and other.place() == second and match (one.standing, other.standing) {
        (_, :confirmed | :left(_)) | (:left(_), _) => false
        (:confirmed, :waiting(_)) => true
        (:waiting(turn), :waiting(other_turn)) => turn < other_turn and now < first.slot * 180
      }
    }
  }
}

// Whether these were all waiting, in this order.
spec fn is_by_turn(queue: [Place], here: [Booking]) -> Bool {
  (every it in here { not (it.is_confirmed() and queue.has(it.place())) })
    and every j in 0..queue.size {
      every i in 0..j + 1 { is_no_later(queue[i], queue[j], here) }
    }
}

spec fn is_no_later(first: Place, second: Place, here: [Booking]) -> Bool {
  every one in here {
    every other in here {
      if one.place() == first and other.place() == second { one.turn() <= other.turn() }
    }
  }
}

spec fn is_fair(queue: [Place], here: [Booking], now: Minute) -> Bool {
  every j in 0..queue.size {
    every i in 0..j + 1 { not was_ahead(queue[j], queue[i], here, now) }
  }
}

proof fn settled_queue_is_fair(
  left: [Place],
  confirmed: [Place],
  in_time: [Place],
  too_late: [Place],
  here: [Booking],
  now: Minute,
) {
  require here.all_distinct(it => it.place())
  require rota.is_in_turn(left, confirmed, in_time) and is_by_turn(in_time, here)
  require every place in confirmed {
    any it in here { it.place() == place and it.is_confirmed() }
  }

  require every it in here {
    if too_late.has(it.place()) { not it.is_confirmed() and now >= it.shift.slot * 180 }
  }

  claim is_fair(left + too_late, here, now)
}

proof fn fair_queue_keeps_turns(
  queue: [Place],
  planned: [Booking],
  here: [Booking],
  wanted: [Booking],
  point: Int,
  now: Minute,
) {
  require is_fair(queue, here, now)
  require every it in planned { it.shift.point == point }
  require every it in planned {
    if it.standing is :waiting(turn) { queue.get(turn) == it.place() }
  }

  require every it in wanted {
    if it.shift.point == point and queue.has(it.place()) { here.has(it) }
  }

  claim keeps_turns(planned, wanted, now)
}
