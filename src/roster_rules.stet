// The rules about the roster that `State.rules` checks after every change. They do their own
// counting, and don't ask rota.stet, so that one slip can't get past both.
import server/saved_state { Tx }
import ../share/news { News }
import ../share/shift { Shift }
import ../share/slots { Minute }
import ./bookings { Booking }
import ./roles { Role }
import ./rota { Place }
import ./state { State }

pub fn guard_all(before: State, after: State, edit tx: Tx, now: Minute) {
  guard_changes(before, after, edit tx, now)
  guard_past_hours(before, after, edit tx, now)
  guard_coming_shifts(before, after, edit tx, now)
  guard_stepping_in(before, after, edit tx, now)
  guard_roles(before, after, edit tx, now)
  guard_notes(before, after, edit tx, now)
  guard_notices(before, after, edit tx, now)
  guard_dropouts(before, after, edit tx, now)
  guard_gap_records(before, after, edit tx)
}

// Who may add or remove a booking, and when.
fn guard_changes(before: State, after: State, edit tx: Tx, now: Minute) {
  is_filed =
    after.bookings.all_changes(before.bookings, (key, _, row) => row is none or row?.key() == key)
  tx.guard_rule("a booking is saved under its own shift and member", is_filed)

  only_own = after.bookings.all_changes(
    before.bookings,
    ((nest_id, _, _, member_id), old_row, new_row) => {
      if member_id == tx.user_id { return true }
      if old_row is none {
        is_being_loaded(before, nest_id, tx)
      } else {
        new_row is not none or is_coordinator(tx)
      }
    },
  )
  tx.guard_rule(
    "only you put your name down, and only you or the coordinator take it off",
    only_own,
  )

  only_enabled = after.bookings.all_changes(before.bookings, ((_, _, _, member_id), old_row, _) => {
    old_row is not none or tx.members.get(member_id)?.disabled != true
  })

  tx.guard_rule("a disabled member's name isn't put down", only_enabled)

  past_is_fixed = after.bookings.all_changes(before.bookings, ((nest_id, slot, _, _), _, _) => {
    slot >= slots.first_coming(now) or before.nests.has(nest_id) != after.nests.has(nest_id)
  })

  tx.guard_rule("a shift that has ended isn't changed", past_is_fixed)

  watch_is_kept = after.bookings.all_changes(before.bookings, (key, old_row, new_row) => {
    not after.nests.has(key.0) or keeps_the_watch(old_row, new_row, now)
  })

  tx.guard_rule("whoever leaves during a shift stays on its record, with the time", watch_is_kept)
}

// Such a record is made in no other way, and is never changed.
fn keeps_the_watch(old_row: Booking?, new_row: Booking?, now: Minute) -> Bool {
  if old_row is some(was) and was.is_confirmed() and was.shift.slot <= slots.current(now) {
    new_row?.is_confirmed() == true or new_row == Booking { ..was, standing: :left(now) }
  } else {
    old_row?.has_left() != true and new_row?.has_left() != true
  }
}

fn guard_past_hours(before: State, after: State, edit tx: Tx, now: Minute) {
  are_settled = after.nests.all_changes(before.nests, (_, old_row, new_row) => {
    (some(was), some(nest)) = (old_row, new_row) else return true
    for slot in slots.at(was.details.first_day, 0)..slots.at(was.details.last_day, 24) {
      if slot < slots.current(now) and nest.is_in_hours(slot) != was.is_in_hours(slot) {
        return false
      }
    }

    true
  })

  tx.guard_rule("new watch hours don't apply to a shift whose three hours are over", are_settled)
}

// The cap and clashes are left to `guard_coming_shifts`, as for any other place.
fn guard_stepping_in(before: State, after: State, edit tx: Tx, now: Minute) {
  var arrivals = List<Booking>(), is_place_lost = false
  is_timed = after.bookings.all_changes(before.bookings, (_, old_row, new_row) => {
    if old_row?.is_confirmed() == true and new_row?.is_confirmed() != true { is_place_lost = true }
    booking = new_row else return true
    if not is_late_arrival(old_row, booking, now)
        or is_being_loaded(before, booking.shift.nest_id, tx) {
      return booking.stepped_in_at == old_row?.stepped_in_at
    }

    arrivals.push(booking)
    booking.stepped_in_at == now
  })

  only_gaps = arrivals.all(it => it.member_id == tx.user_id and fills_gap(before, after, it, now))
  tx.guard_rule("nobody joins a shift that has begun, but the one who steps in to a gap", only_gaps)
  tx.guard_rule("a shift's record shows just when someone stepped in", is_timed)
  tx.guard_rule("stepping in costs nobody a place", arrivals.is_empty() or not is_place_lost)
}

// Whether a shift that has begun gains a name or a confirmed place.
fn is_late_arrival(old_row: Booking?, booking: Booking, now: Minute) -> Bool {
  booking.shift.slot <= slots.current(now)
    and (old_row is none or (booking.is_confirmed() and old_row?.is_confirmed() == false))
}

fn fills_gap(before: State, after: State, booking: Booking, now: Minute) -> Bool {
  Shift { nest_id, slot, .. } = booking.shift
  slot == slots.current(now)
    and after.nests.get(nest_id)?.is_watched(slot) == true
    and confirmed_at(before, nest_id, slot).is_empty()
    and confirmed_at(after, nest_id, slot) == [booking]
}

// Approval and the learner's warden are left to `guard_coming_shifts`, as for any other place.
fn guard_roles(before: State, after: State, edit tx: Tx, now: Minute) {
  var changes = List<(Booking, Booking)>()
  _ = after.bookings.all_changes(before.bookings, (_, old_row, new_row) => {
    if old_row is some(was) and new_row is some(booking) and is_new_role(after, was, booking, now) {
      changes.push((was, booking))
    }

    true
  })

  for (was, booking) in changes {
    tx.guard_rule("only you change your role", was.member_id == tx.user_id)
    tx.guard_rule("no role changes on a shift that has begun", was.shift.slot > slots.current(now))

    // A request can only break this if a clock set back has left the watch point over its cap.
    tx.guard_rule(
      "changing your role never costs you your place or your turn",
      keeps_place_and_turn(before, after, was, booking, now),
      message: "Your role can't be changed just now without costing you your place or your turn.",
    )
  }
}

// Losing approval isn't a change of role, and nor is stepping in where a wait had lapsed.
fn is_new_role(after: State, was: Booking, booking: Booking, now: Minute) -> Bool {
  has_lost_approval =
    was.duty == :warden and booking.duty == :recorder and not after.wardens.has(was.member_id)
  booking.duty != was.duty and not has_lost_approval and not is_late_arrival(was, booking, now)
}

fn keeps_place_and_turn(
  before: State,
  after: State,
  was: Booking,
  booking: Booking,
  now: Minute,
) -> Bool {
  if booking.ticket != was.ticket { return false }
  if booking.is_confirmed() { return true }
  were_ahead = Set.of(waiting_ahead(before, was, now))
  not was.is_confirmed() and waiting_ahead(after, booking, now).all(key => were_ahead.has(key))
}

// Those who are ahead in the watch point's queue, or level.
fn waiting_ahead(db: State, booking: Booking, now: Minute) -> List<bookings.Key> {
  queue = bookings.coming_except_leavers(db, booking.shift.nest_id, now)
    .filter(it => it.shift.is_at_same_point(booking.shift) and not it.is_confirmed())
  queue.filter(it => it.turn() <= booking.turn()).map(it => it.key())
}

// A nest that the coordinator adds may bring bookings and notes with it, as a sample does.
fn is_being_loaded(before: State, nest_id: Str, tx: Tx) -> Bool {
  is_coordinator(tx) and not before.nests.has(nest_id)
}

fn is_coordinator(tx: Tx) -> Bool { tx.role >= Role.coordinator.rank }

// The coordinator's lists have everyone who is or stayed confirmed, and `dropouts` has the rest.
fn guard_dropouts(before: State, after: State, edit tx: Tx, now: Minute) {
  dropouts_stay = after.dropouts.all_changes(
    before.dropouts,
    ((nest_id, _), _, new_row) => new_row is not none or not after.nests.has(nest_id),
  )
  tx.guard_rule("the record of who has had directions lasts as long as the nest", dropouts_stay)

  is_recorded = after.bookings.all_changes(before.bookings, (key, old_row, new_row) => {
    (nest_id, slot, _, member_id) = key
    had_directions = old_row?.is_confirmed() == true and slots.eve_of(slot) <= slots.today(now)
    is_listed = new_row?.is_confirmed() == true or after.dropouts.has((nest_id, member_id))
    is_listed or not had_directions or not after.nests.has(nest_id)
  })

  tx.guard_rule("everyone who has had directions is on the coordinator's lists", is_recorded)
}

// An appeal goes by these records, so one that was lost would have people asked twice.
fn guard_gap_records(before: State, after: State, edit tx: Tx) {
  are_kept = after.gap_records.all_changes(before.gap_records, (key, old_row, new_row) => {
    (nest_id, slot) = key
    is_gone = not after.nests.has(nest_id) or not confirmed_at(after, nest_id, slot).is_empty()
    record = new_row else return is_gone
    was = old_row else return not is_gone
    record.opened_by == was.opened_by and was.asked.all(id => record.asked.has(id))
  })

  are_ended = after.bookings.all_changes(before.bookings, ((nest_id, slot, _, _), _, new_row) => {
    new_row?.is_confirmed() != true or not after.gap_records.has((nest_id, slot))
  })

  tx.guard_rule("a gap's record lasts just until it's filled", are_kept and are_ended)
}

fn confirmed_at(db: State, nest_id: Str, slot: Int) -> List<Booking> {
  bookings.all_between(db, nest_id, slot, slot).filter(it => it.is_confirmed())
}

fn guard_notes(before: State, after: State, edit tx: Tx, now: Minute) {
  only_watchers = after.notes.all_changes(before.notes, (key, _, new_note) => {
    (nest_id, slot, _, author_id) = key
    if new_note is none { return author_id == tx.user_id or is_coordinator(tx) }
    was_there = after.bookings.get(key)?.standing is some(:confirmed | :left(_))
      and slot <= slots.current(now)
    was_there and (author_id == tx.user_id or is_being_loaded(before, nest_id, tx))
  })

  tx.guard_rule("only someone who was on a shift leaves a note about it", only_watchers)
}

fn guard_notices(before: State, after: State, edit tx: Tx, now: Minute) {
  only_own_notices = after.notices.all_changes(
    before.notices,
    ((member_id, _), old_notice, _) => old_notice is none or member_id == tx.user_id,
  )
  tx.guard_rule("only you dismiss your notices", only_own_notices)

  // Each change to a place needs its own new notice, which names that shift and says what happened.
  var told = Set<(Text, Int, Text, News)>()
  _ = after.notices.all_changes(before.notices, ((member_id, _), old_notice, new_notice) => {
    if old_notice is none and new_notice is some(notice) and not notice.is_read {
      _ = told.add((member_id, notice.slot, notice.place_name, notice.news))
    }

    true
  })

  is_told = after.bookings.all_changes(before.bookings, (_, old_row, new_row) => {
    was = old_row else return true
    Booking { shift, member_id, .. } = was
    if member_id == tx.user_id or slots.has_ended(shift.slot, now) or was.has_left() { return true }
    place_name = if after.nests.has(shift.nest_id) {
      after.place_name(shift)
    } else {
      before.place_name(shift)
    }

    if new_row?.has_left() == true {
      reasons_for_leaving(before, after, was, now).any(
        news => told.has((member_id, shift.slot, place_name, news))
          and (news != :cancelled or is_coordinator(tx))
      )
    } else {
      news_owed(after, was, new_row)
        .all(news => told.has((member_id, shift.slot, place_name, news)))
    }
  })

  tx.guard_rule("you're told when someone else changes your place", is_told)
}

fn news_owed(after: State, was: Booking, new_row: Booking?) -> List<News> {
  booking = new_row else return [:cancelled]
  var owed = List<News>()
  if booking.duty != was.duty { owed.push(:made_recorder) }
  if booking.is_confirmed() and not was.is_confirmed() { owed.push(:confirmed) }
  if was.is_confirmed() and not booking.is_confirmed() {
    owed.push(if is_accompanied(after, booking) { :stood_down } else { :lost_warden })
  }

  owed
}

// During a shift, being taken off leaves the same row as being stood down. So this goes by the
// roster: someone who could have stayed was taken off.
fn reasons_for_leaving(before: State, after: State, was: Booking, now: Minute) -> List<News> {
  shift = was.shift
  if after.nests.get(shift.nest_id)?.is_watched(shift.slot) != true { return [:cancelled] }
  if not is_accompanied(after, was) { return [:lost_warden] }

  // Anyone who has just come off a waiting list only got the room that this person left.
  earlier = bookings.confirmed_around(before, shift).filter(it => not slots.has_ended(it.slot, now))
  staying = earlier.filter(
    it => after.bookings.get((shift.nest_id, it.slot, shift.point, it.member_id))?.is_confirmed()
      == true
  )
  if has_room(after, was, staying) { return [:cancelled] }

  // It can be either if they were over the cap already, as after the server's clock was set back.
  if has_room(before, was, earlier) { [:stood_down] } else { [:stood_down, :cancelled] }
}

fn has_room(db: State, booking: Booking, nearby: [Place]) -> Bool {
  Booking { shift, member_id, .. } = booking
  cap = db.nests.get(shift.nest_id)?.cap(shift.point) else 0
  [shift.slot, shift.slot + 1].all(slot => {
    others = nearby.filter(it => slot - 1 <= it.slot <= slot and it.member_id != member_id)
    Set.of(others.map(it => it.member_id)).size < cap
  })
}

// What has to be true of every coming shift. A club has few enough of those to look at them all
// whenever a booking, a nest or an approval changes.
fn guard_coming_shifts(before: State, after: State, edit tx: Tx, now: Minute) {
  is_unchanged = after.bookings.all_changes(before.bookings, (_, _, _) => false)
    and after.nests.all_changes(before.nests, (_, _, _) => false)
    and after.wardens.all_changes(before.wardens, (_, _, _) => false)
  if is_unchanged { return }

  for nest_id in Set.of(before.nests.all().keys() + after.nests.all().keys()) {
    for booking in bookings.coming_except_leavers(after, nest_id, now) {
      if booking.is_active(now) { guard_booking(after, booking, edit tx, now) }
    }
  }
}

fn guard_booking(db: State, booking: Booking, edit tx: Tx, now: Minute) {
  is_approved = booking.duty != :warden or db.wardens.has(booking.member_id)
  tx.guard_rule("only an approved warden holds a warden's place", is_approved)
  tx.guard_rule("nobody is down for two places at once", not has_clash(db, booking, now))
  if not booking.is_confirmed() { return }

  tx.guard_rule("a watch point never has more people than its cap", is_within_cap(db, booking))
  tx.guard_rule("a learner is only confirmed alongside a warden", is_accompanied(db, booking))
}

fn is_accompanied(db: State, booking: Booking) -> Bool {
  booking.duty != :learner
    or bookings.on_shift_except_leavers(db, booking.shift)
      .any(it => it.is_confirmed() and it.duty == :warden)
}

// This and `has_clash` look only forward, since the shift before has its own turn.
fn is_within_cap(db: State, booking: Booking) -> Bool {
  shift = booking.shift
  nest = db.nests.get(shift.nest_id) else return false
  there = bookings.confirmed_around(db, shift).filter(it => it.slot >= shift.slot)
  Set.of(there.map(it => it.member_id)).size <= nest.cap(shift.point)
}

fn has_clash(db: State, booking: Booking, now: Minute) -> Bool {
  Booking { member_id, shift, .. } = booking
  nearby = db.bookings
    .all_by(it => it.member)
    .from((member_id, shift.slot))
    .through((member_id, shift.slot + 1))
  nearby.values().any(it => it.shift.clashes_with(shift) and it.is_active(now))
}
