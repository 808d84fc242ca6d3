// Works out a nest's coming shifts after something has changed, and saves the difference. A preview
// and the change that follows it both use `plan`, so they can't disagree.
import server/backend { Tx }
import ../share/news { News }
import ../share/shift { Shift }
import ../share/slots { Minute }
import ./access
import ./bookings { Booking, Standing }
import ./club_clock
import ./notices
import ./rota { Place }
import ./state { Nest, Notice, State }

// Returns all of the nest's coming bookings as they should now be.
pub fn plan(nest_id: Str, nest: Nest, wanted: [Booking], now: Minute) -> List<Booking> {
  var planned = List<Booking>()
  for point in 0..nest.points.size {
    here = wanted.filter(it => it.shift.point == point and nest.details.is_watched(it.shift.slot))
    confirmed = here.filter(it => it.is_confirmed()).map(it => it.place())
    queue =
      here.filter(it => not it.is_confirmed()).sorted_by(it => it.turn()).map(it => it.place())

    // It's too late to call anyone to a shift that has begun.
    too_late = queue.filter(it => slots.has_begun(it.slot, now))
    in_time = queue.filter(it => not slots.has_begun(it.slot, now))

    settled = rota.settle(nest.cap(point), confirmed, in_time)
    for place in settled.confirmed { planned.push(booking_for(nest_id, point, place, :confirmed)) }
    for turn, place in settled.waiting + too_late {
      planned.push(booking_for(nest_id, point, place, :waiting(turn)))
    }
  }

  planned
}

fn booking_for(nest_id: Str, point: Int, place: Place, standing: Standing) -> Booking {
  Place { member_id, slot, duty, ticket } = place
  Booking { shift: Shift { nest_id, point, slot }, member_id, duty, ticket, standing }
}

// What a plan does to a booking that was already there.
pub data Move { booking: Booking, news: News }

// Moving up or down a waiting list isn't news, so it's left out.
pub fn moves(current: [Booking], planned: [Booking]) -> List<Move> {
  by_key = Map.of(planned, it => (it.key(), copy it))
  current.filter_map(booking => {
    after = by_key.get(booking.key()) else return some(Move { booking, news: :cancelled })
    Move { booking, news: try news_of(booking, after, planned) }
  })
}

fn news_of(before: Booking, after: Booking, planned: [Booking]) -> News? {
  if before.is_confirmed() == after.is_confirmed() {
    return if before.duty == after.duty { none } else { :made_recorder }
  }

  if after.is_confirmed() { return :confirmed }
  has_warden =
    planned.any(it => it.shift == after.shift and it.duty == :warden and it.is_confirmed())
  if after.duty == :learner and not has_warden { :lost_warden } else { :stood_down }
}

// Lets `change` edit the nest's coming bookings, and saves them with all that follows from that.
// `cause` is a sentence for those who are affected.
pub fn replan(
  edit db: State,
  edit tx: Tx,
  nest_id: Str,
  cause: Str,
  change: fn(edit List<Booking>),
) {
  now = club_clock.at(tx.now)
  nest = db.nests.get(nest_id) else panic("the caller has found this nest")
  current = bookings.coming(db, nest_id, now)
  var wanted = copy current
  change(edit wanted)
  planned = plan(nest_id, nest, wanted, now)

  made = moves(current, planned)
  tell_members(edit db, edit tx, made, cause)
  for Move { booking, news } in made {
    if news is :cancelled { db.bookings.remove(booking.key()) }
    if news is not :made_recorder and access.opens_directions(booking, now) {
      db.dropouts.put((nest_id, booking.member_id), tx.now)
    }
  }

  for booking in planned {
    if db.bookings.get(booking.key()) != booking { db.bookings.put(booking.key(), booking) }
  }
}

// Someone who takes their own name off needn't be told so.
fn tell_members(edit db: State, edit tx: Tx, made: [Move], cause: Str) {
  var by_member = Map<Text, List<Notice>>()
  for Move { booking, news } in made {
    Booking { shift, member_id, .. } = booking
    if news is :cancelled and member_id == tx.user_id { continue }
    notice = Notice { at: tx.now, slot: shift.slot, place_name: db.place_name(shift), news, cause }
    by_member.get_or_insert(member_id, []).push(notice)
  }

  for member_id, theirs in by_member { notices.deliver(edit db, edit tx, member_id, theirs) }
}
