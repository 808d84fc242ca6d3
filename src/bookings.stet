// A booking is one member's name on one shift, whether they're confirmed, waiting or have left.
import server/store
import ../share/duty { Duty }
import ../share/shift { Shift }
import ../share/slots { Hour, Minute, Slot }
import ./rota { Place }
import ./safety
import ./state { State }

// `turn` orders the whole watch point's queue, lowest first. Someone has `left` if they gave up or
// lost a confirmed place once its shift had begun. That booking is only a record, and never
// changes.
pub type Standing = confirmed | waiting(turn: Int) | left(at: Minute)

pub const last_in_line = Standing.waiting(Int.max_value())

pub data Booking {
  shift: Shift,
  member_id: Text,
  duty: Duty,
  ticket: Text,
  standing: Standing,
  stepped_in_at: Minute? = none,  // if they took the place once its shift had begun
}

// The nest, the slot, the watch point and the member, so a nest's bookings are in order of time.
pub type Key = (Text, Int, Int, Text)

pub fn key_of(shift: Shift, member_id: Str) -> Key {
  (shift.nest_id, shift.slot, shift.point, member_id)
}

pub fn Booking.key(self) -> Key { key_of(@shift, @member_id) }
pub fn Booking.is_confirmed(self) -> Bool { @standing is :confirmed }
pub fn Booking.has_left(self) -> Bool { @standing is :left(_) }

pub fn Booking.turn(self) -> Int {
  if @standing is :waiting(turn) { turn } else { -1 }
}

// A wait lapses when its shift begins, since nobody is called from the list after that.
pub fn Booking.is_lapsed_wait(self, now: Minute) -> Bool {
  @standing is :waiting(_) and slots.has_begun(@shift.slot, now)
}

// Whether it's a confirmed place, or a wait that could still lead to one.
pub fn Booking.is_active(self, now: Minute) -> Bool { not @has_left() and not @is_lapsed_wait(now) }

// Whether the place is held for all of this one of its shift's hours.
pub fn Booking.is_held_for(self, hour: Hour) -> Bool {
  if @stepped_in_at is some(at) and at > hour * 60 { return false }
  match @standing {
    :confirmed => true
    :waiting(_) => false
    :left(at) => (hour + 1) * 60 <= at
  }
}

pub fn Booking.is_whole_watch(self) -> Bool {
  slots.hours_in(@shift.slot).all(hour => @is_held_for(hour))
}

pub fn Booking.place(self) -> Place {
  Place {
    member_id: @member_id,
    slot: @shift.slot,
    duty: @duty,
    ticket: @ticket,
    stepped_in_at: @stepped_in_at,
  }
}

pub type Bookings = store.Table<Key, Booking, store.InMemory, Indexes>

pub data Indexes { member: store.Index<(Text, Int)> }

pub Indexes is store.Indexes<Key, Booking> {
  fn add_keys(edit self, _key: Key, booking: Booking) {
    @member.add((booking.member_id, booking.shift.slot))
  }
}

// ## Reading them
// A leaver is someone whose booking `has_left`. The readers that begin with `all_` include them.

pub fn all_at_nest(db: State, nest_id: Str) -> List<Booking> {
  db.bookings.all().under(nest_id).values()
}

// A nest's bookings in the slots from `first` through `last`.
pub fn all_between(db: State, nest_id: Str, first: Int, last: Int) -> List<Booking> {
  db.bookings.all().from((nest_id, first)).through((nest_id, last)).values()
}

// Those who are confirmed or waiting at a nest, for the shifts that haven't ended.
pub fn coming_except_leavers(db: State, nest_id: Str, now: Minute) -> List<Booking> {
  claim if safety.are_filed(db.bookings) {
    safety.are_all_coming(result, db.bookings, nest_id, now) and result.all_distinct(it => it.key())
  }

  first = slots.first_coming(now)
  prove every key: Key {
    if key.0 == nest_id { first_key(nest_id, first).follows(key) == (key.1 < first) }
  } by {
    keys_go_by_slot(nest_id, first, key)
  }

  rows = db.bookings.all().under(nest_id).from(first_key(nest_id, first)).to_list()
  prove every (key, it) in rows {
    key.0 == nest_id and key.1 >= first and db.bookings.row(key) == it
  }

  prove every key: Key {
    if key.0 == nest_id and key.1 >= first and db.bookings.row(key) is some(it) {
      rows.has((key, it))
    }
  }

  prove rows.all_distinct(row => row.0)
  rows.map(((_, booking)) => copy booking).filter(it => not it.has_left())
}

fn first_key(nest_id: Str, slot: Int) -> store.Prefix<Key> { (nest_id, slot) }

proof fn keys_go_by_slot(nest_id: Str, slot: Int, key: Key) {
  claim if key.0 == nest_id { first_key(nest_id, slot).follows(key) == (key.1 < slot) }
}

pub fn all_on_shift(db: State, shift: Shift) -> List<Booking> {
  db.bookings.all().under((shift.nest_id, shift.slot, shift.point)).values()
}

// Everyone who is still on a shift, with the most senior first and then its waiting list in order.
pub fn on_shift_except_leavers(db: State, shift: Shift) -> List<Booking> {
  found = all_on_shift(db, shift).filter(it => not it.has_left())
  found.sorted_by(it => (it.turn(), Int(it.duty), copy it.ticket))
}

// Those who are confirmed on a shift, or on the one before or after it.
pub fn confirmed_around(db: State, shift: Shift) -> List<Place> {
  nearby = all_between(db, shift.nest_id, shift.slot - 1, shift.slot + 1)
  nearby.filter(it => it.shift.point == shift.point and it.is_confirmed()).map(it => it.place())
}

// A member's bookings at every nest in a slot, and in the one before or after it.
pub fn all_of_member_around(db: State, member_id: Str, slot: Slot) -> List<Booking> {
  nearby = db.bookings.all_by(it => it.member).from((member_id, slot - 1))
  nearby.through((member_id, slot + 1)).values()
}

// A member's bookings at every nest from the slot `first` on, in order of time.
pub fn all_of_member(db: State, member_id: Str, first: Int) -> List<Booking> {
  claim every it in result {
    it.member_id == member_id and any key: Key { db.bookings.row(key) == it }
  }

  db.bookings.all_by(it => it.member).under(member_id).from((member_id, first)).values()
}
