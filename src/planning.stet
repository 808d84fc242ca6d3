// Works out a nest's coming shifts after something has changed, and saves the difference. A preview
// and the change that follows it both use `plan`, so they can't disagree.
part planning_proofs

import server/backend { Tx }
import ../share/news { News }
import ../share/shift { Shift }
import ../share/slots { Minute }
import ./access
import ./bookings { Booking, Bookings, Standing }
import ./club_clock
import ./coverage
import ./gap_records
import ./notices { Cause }
import ./rota { Place, Rota }
import ./safety
import ./state { Nest, State }

// Returns all of the nest's coming bookings as they should now be.
pub fn plan(nest_id: Str, nest: Nest, wanted: [Booking], now: Minute) -> List<Booking> {
  // It keeps the caps, and gives each confirmed learner a warden.
  claim safety.is_plan_safe(result, nest)

  // Nobody is added or listed twice.
  claim are_from(result, wanted, nest_id)
  claim if are_listed_once(wanted) { are_listed_once(result) }

  // Those who lose a place go to the head of the waiting list, and the others keep their order.
  claim if are_listed_once(wanted) { keeps_turns(result, wanted, now) }

  // Nobody comes off the waiting list of a shift that has begun.
  claim calls_nobody_late(result, wanted, now)

  var planned = List<Booking>()
  for point in 0..nest.points.size {
    invariant every it in planned { it.shift.point < point }

    planned.append(plan_point(nest_id, nest, point, wanted, now))
  }

  planned
}

fn plan_point(
  nest_id: Str,
  nest: Nest,
  point: Int,
  wanted: [Booking],
  now: Minute,
) -> List<Booking> {
  claim every it in result { it.shift.point == point }
  claim safety.is_plan_safe(result, nest)
  claim are_from(result, wanted, nest_id)
  claim if are_listed_once(wanted) { are_listed_once(result) }
  claim if are_listed_once(wanted) { keeps_turns(result, wanted, now) }
  claim calls_nobody_late(result, wanted, now)

  here = wanted.filter(it => it.shift.point == point and nest.is_watched(it.shift.slot))
  (confirmed, queue) = confirmed_and_queue(here)

  // It's too late to call anyone to a shift that has begun.
  too_late = queue.filter(it => slots.has_begun(it.slot, now))
  in_time = queue.filter(it => not slots.has_begun(it.slot, now))
  prove is_permutation(in_time + too_late, queue)

  settled = rota.settle(nest.cap(point), confirmed, in_time, slots.current(now))
  planned = bookings_for(nest_id, point, settled, too_late)
  prove is_permutation(planned.map(it => it.place()), here.map(it => it.place()))
  proof same_places_are_same_people(planned, here, wanted, nest_id, point)
  proof safety.rota_is_safe(settled, planned, nest_id, nest, point)
  prove if are_listed_once(wanted) { keeps_turns(planned, wanted, now) } by {
    prove here.all_distinct(it => it.place())
    prove is_by_turn(in_time, here)
    settled_queue_is_fair(settled.waiting, confirmed, in_time, too_late, here, now)
    fair_queue_keeps_turns(settled.waiting + too_late, planned, here, wanted, point, now)
  }

  planned
}

fn confirmed_and_queue(here: [Booking]) -> (List<Place>, List<Place>) {
  claim is_permutation(result.0 + result.1, here.map(it => it.place()))
  claim every place in result.0 {
    any it in here { it.place() == place and it.is_confirmed() }
  }

  claim if here.all_distinct(it => it.place()) { is_by_turn(result.1, here) }

  confirmed = here.filter(it => it.is_confirmed())
  queue = here.filter(it => not it.is_confirmed()).sorted_by(it => it.turn())
  prove is_permutation(confirmed + queue, here)
  proof permutation_map(confirmed + queue, here, it => it.place())
  (confirmed.map(it => it.place()), queue.map(it => it.place()))
}

fn bookings_for(nest_id: Str, point: Int, settled: Rota, too_late: [Place]) -> List<Booking> {
  claim result.map(it => it.place()) == settled.confirmed + settled.waiting + too_late
  claim every i, it in result {
    it.shift.nest_id == nest_id
      and it.shift.point == point
      and not it.has_left()
      and it.is_confirmed() == (i < settled.confirmed.size)
  }

  claim every it in result {
    if it.is_confirmed() { settled.confirmed.has(it.place()) }
  }

  claim every place in settled.confirmed {
    any it in result { it.is_confirmed() and it.place() == place }
  }

  claim every it in result {
    if it.standing is :waiting(turn) { (settled.waiting + too_late).get(turn) == it.place() }
  }

  queue = settled.waiting + too_late
  settled.confirmed.map(place => booking_for(nest_id, point, place, :confirmed))
    + List.filled_by(queue.size, turn => booking_for(nest_id, point, queue[turn], :waiting(turn)))
}

fn booking_for(nest_id: Str, point: Int, place: Place, standing: Standing) -> Booking {
  Place { member_id, slot, duty, ticket, stepped_in_at } = place
  Booking {
    shift: Shift { nest_id, point, slot },
    member_id,
    duty,
    ticket,
    standing,
    stepped_in_at,
  }
}

// What a plan does to a booking that was already there.
pub data Move { booking: Booking, news: News }

// Moving up or down a waiting list isn't news, so it's left out. Any change of duty counts as
// `:made_recorder`, since that's the only one which a member is ever told of.
pub fn moves(current: [Booking], planned: [Booking]) -> List<Move> {
  claim every move in result { current.has(move.booking) }
  claim every booking in current {
    (any it in planned { it.key() == booking.key() })
      or result.has(Move { booking, news: :cancelled })
  }

  claim if are_listed_once(planned) {
    every booking in current {
      if booking.is_confirmed() {
        (any it in planned { it.key() == booking.key() and it.is_confirmed() })
          != any move in result { move.booking == booking and move.news is not :made_recorder }
      }
    }
  }

  by_key = Map.of(planned, it => (it.key(), copy it))
  current.filter_map(booking => {
    after = by_key.get(booking.key()) else return some(Move { booking, news: :cancelled })
    Move { booking, news: try news_of(booking, after, planned) }
  })
}

fn news_of(before: Booking, after: Booking, planned: [Booking]) -> News? {
  if before.is_confirmed() == after.is_confirmed() {
    return if before.duty == after.duty { none } else { :made_recorder }
  }

  if after.is_confirmed() { return :confirmed }
  has_warden =
    planned.any(it => it.shift == after.shift and it.duty == :warden and it.is_confirmed())
  if after.duty == :learner and not has_warden { :lost_warden } else { :stood_down }
}

// The records of those who, by these moves, lose a confirmed place on a shift that has begun.
pub fn departures(made: [Move], now: Minute) -> List<Booking> {
  made
    .filter(
      it => it.booking.is_confirmed()
        and it.news is not :made_recorder
        and slots.has_begun(it.booking.shift.slot, now)
    )
    .map(it => Booking { ..it.booking, standing: :left(now) })
}

// Lets `change` edit the nest's coming bookings, and saves them with all that follows from that.
pub fn replan(
  edit db: State,
  edit tx: Tx,
  nest_id: Str,
  cause: Cause,
  change: fn(edit List<Booking>),
) {
  now = club_clock.at(tx.now)
  nest = db.nests.get(nest_id) else panic("the caller has found this nest")
  current = bookings.coming_except_leavers(db, nest_id, now)
  var wanted = copy current
  change(edit wanted)

  made = carry_out(edit db.bookings, nest_id, nest, current, wanted, now)
  gap_records.forget_filled(edit db, nest_id, now)
  notices.tell(edit db, edit tx, made, cause)
  for Move { booking, news } in made {
    if news is not :made_recorder and access.opens_directions(booking, now) {
      db.dropouts.put((nest_id, booking.member_id), tx.now)
    }
  }
}

// Replaces the nest's `current` bookings with the plan for those that are `wanted`.
pub fn carry_out(
  edit saved: Bookings,
  nest_id: Str,
  nest: Nest,
  current: [Booking],
  wanted: [Booking],
  now: Minute,
) -> List<Move> {
  claim if may_replace(old saved, nest_id, current, wanted, now) {
    safety.are_filed(saved)
      and safety.is_nest_safe(saved, nest_id, nest, now)
      and safety.differ_only_at_nest(saved, old saved, nest_id)
  }

  claim if may_replace(old saved, nest_id, current, wanted, now)
      and plan(nest_id, nest, wanted, now) returns planned {
    is_carried_out(planned, saved, nest_id, current, now)
  }

  // Whoever is on watch is either still confirmed, or is on record as having left now.
  claim if may_replace(old saved, nest_id, current, wanted, now) {
    every it in current {
      if is_on_watch(it, now) {
        saved.row(it.key()) is some(row)
          and (row.standing == :confirmed or row.standing == :left(now))
      }
    }
  }

  // No hour that they have guarded is lost.
  claim if may_replace(old saved, nest_id, current, wanted, now) {
    every it in current {
      every hour: Int {
        if coverage.guards(it, hour) and (hour + 1) * 60 <= now {
          saved.row(it.key()) is some(row) and coverage.guards(row, hour)
        }
      }
    }
  }

  // No hour that has already begun becomes guarded, even if someone steps in.
  claim if may_replace(old saved, nest_id, current, wanted, now) {
    every key: bookings.Key {
      every hour: Int {
        if hour * 60 < now and saved.row(key) is some(row) and coverage.guards(row, hour) {
          (old saved).row(key) is some(was) and coverage.guards(was, hour)
        }
      }
    }
  }

  // Nobody is given a duty but the one that they had, or the one that's wanted for them.
  claim if may_replace(old saved, nest_id, current, wanted, now) {
    every key: bookings.Key {
      if saved.row(key) is some(row) and (old saved).row(key)?.duty != row.duty {
        any it in wanted { it.key() == key and it.duty == row.duty }
      }
    }
  }

  planned = plan(nest_id, nest, wanted, now)
  made = moves(current, planned)
  save(edit saved, made, planned)
  prove if may_replace(old saved, nest_id, current, wanted, now) {
    safety.are_all_coming(planned, saved, nest_id, now)
      and safety.is_nest_safe(saved, nest_id, nest, now)
  } by {
    // The nest's coming rows are now just the plan, which is safe.
    safety.saved_plan_is_safe(planned, saved, nest_id, nest, now)
  }

  spec as_planned = saved
  records = departures(made, now)
  put_all(edit saved, records)
  prove if may_replace(old saved, nest_id, current, wanted, now) {
    safety.is_nest_safe(saved, nest_id, nest, now)
  } by {
    safety.same_confirmed_are_safe(saved, as_planned, nest_id, nest, now)
  }

  made
}

fn put_all(edit saved: Bookings, rows: [Booking]) {
  claim every key: bookings.Key {
    if any it in rows { it.key() == key } {
      any it in rows { it.key() == key and saved.row(key) == it }
    } else {
      saved.row(key) == (old saved).row(key)
    }
  }

  for booking in rows { saved.put(booking.key(), booking) }
}

fn save(edit saved: Bookings, made: [Move], planned: [Booking]) {
  claim if are_listed_once(planned) {
    every it in planned { safety.is_saved(saved, it) }
  }

  claim every key: bookings.Key {
    (any it in planned { it.key() == key and saved.row(key) == it })
      or saved.row(key)
        == if any it in made { it.news is :cancelled and it.booking.key() == key } {
          none
        } else {
          (old saved).row(key)
        }
  }

  for Move { booking, news } in made {
    if news is :cancelled { saved.remove(booking.key()) }
  }

  for booking in planned {
    if saved.get(booking.key()) != booking { saved.put(booking.key(), booking) }
  }
}
