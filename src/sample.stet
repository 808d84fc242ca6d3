// Loads a sample season around today, whatever the time of year.
import calls
import random
import time { Date }
import server/backend { Staff, Tx }
import server/members
import server/private_rows { Private }
import ../share/duty { Duty }
import ../share/nest { Breeding, Details }
import ../share/shift { Shift }
import ../share/slots { Minute }
import ./bookings { Booking }
import ./club_clock
import ./planning
import ./rota
import ./safety
import ./sample_data { SampleNest }
import ./state { database, Directions, Nest, Note, State }

data Volunteer { id: Text, duty: Duty }

export mutation load(_: Staff, edit db: State, edit tx: Tx) {
  if db.nests.size() > 0 {
    fail calls.invalid("The sample can only be loaded into a roster that has no nests.")
  }

  now = club_clock.at(tx.now)
  volunteers = add_volunteers(edit db, edit tx)
  for sample in sample_data.nests { add_nest(edit db, edit tx, sample, volunteers, now) }
}

fn add_nest(edit db: State, edit tx: Tx, sample: SampleNest, volunteers: [Volunteer], now: Minute) {
  claim if safety.is_safe(old db, now) { safety.is_safe(db, now) }

  (id, nest) = (tx.new_id(), nest_from(sample, slots.today(now)))
  db.nests.insert(id, nest)
  db.directions.insert(id, Private(id, Directions { text: sample.directions }))
  for request in requests(id, nest, sample.popularity, volunteers, now) {
    invariant if safety.are_filed(old db.bookings) { safety.are_filed(db.bookings) }
    invariant safety.differ_only_at_nest(db.bookings, old db.bookings, id)

    add_request(edit db, nest, Booking { ..request, ticket: tx.new_id() }, now)
  }

  // Nobody is told of this first plan, since it changes no place that they knew of.
  asked = bookings.coming_except_leavers(db, id, now)
  _ = planning.carry_out(edit db.bookings, id, nest, asked, asked, now)
  add_notes(edit db, id, now)
}

// Every second watcher of the last day has left a note.
fn add_notes(edit db: State, nest_id: Str, now: Minute) {
  last_slot = slots.first_coming(now) - 1
  recent = bookings.all_between(db, nest_id, last_slot - slots.slots_per_day, last_slot)
  for i, booking in recent.filter(it => it.is_confirmed()) {
    text = sample_data.notes[i % sample_data.notes.size]
    if i % 2 == 0 {
      db.notes.insert(booking.key(), Private(booking.member_id, Note { text }))
    }
  }
}

// Their accounts have no password, and their addresses are in a domain that can't receive mail.
// Any who were disabled after an earlier load are left out.
fn add_volunteers(edit db: State, edit tx: Tx) -> List<Volunteer> {
  var volunteers = List<Volunteer>()
  for (duty, names) in sample_data.people {
    for name in names {
      email: Text = "{name.lower_ascii().replace(" ", ".")}@club.example"
      earlier = tx.members.any_by_name(email)
      if earlier?.disabled == true { continue }
      id = earlier?.id else members.add_account(edit tx, email, members.no_password(), database).id
      db.names.put(id, name)
      if duty is :warden { db.wardens.put(id, tx.now) }
      volunteers.push(Volunteer { id, duty })
    }
  }

  volunteers
}

fn nest_from(sample: SampleNest, today: Date) -> Nest {
  details = Details {
    name: sample.name,
    species: sample.species,
    first_day: slots.days_after(today, sample.season.0),
    last_day: slots.days_after(today, sample.season.1),
    from_hour: sample.hours.0,
    until_hour: sample.hours.1,
  }

  breeding = Breeding { days: sample.breeding.map(offset => slots.days_after(today, offset)) }
  Nest { details, points: sample.points, breeding }
}

fn requests(
  nest_id: Str,
  nest: Nest,
  popularity: Int,
  volunteers: [Volunteer],
  now: Minute,
) -> List<Booking> {
  claim every request in result { request.shift.nest_id == nest_id }

  if volunteers.is_empty() { return [] }
  var rng = random.new(popularity), made = List<Booking>()
  for slot in nest.watched_slots() {
    for point in 0..nest.points.size {
      // Fewer people have put their names down for later days, and for a second watch point.
      days_ahead = max(0, slot - slots.current(now)) / slots.slots_per_day
      chance = (popularity - 2 * days_ahead) / (1 + 2 * point)
      for attempt in 1..=4 {
        if rng.below(100) * attempt >= chance { continue }
        Volunteer { id, duty } = volunteers[rng.below(volunteers.size)]
        shift = Shift { nest_id, point, slot }
        made.push(Booking {
          shift,
          member_id: id,
          duty,
          ticket: "",
          standing: bookings.last_in_line,
        })
      }
    }
  }

  made
}

// A request is confirmed if it fits the cap on its day. Otherwise the volunteer only waits for a
// shift in the next four days.
fn add_request(edit db: State, nest: Nest, request: Booking, now: Minute) {
  shift = request.shift
  others = bookings.all_of_member(db, request.member_id, shift.slot - 1)
  if others.any(it => it.shift == shift or it.shift.clashes_with(shift)) { return }

  cap = nest.points[shift.point].caps.during(nest.breeding.stage_on(slots.day_of(shift.slot)))
  if rota.obstacle(bookings.confirmed_around(db, shift), cap, request.place()) is none {
    db.bookings.insert(request.key(), Booking { ..request, standing: :confirmed })
  } else if 0 < shift.slot - slots.current(now) <= 4 * slots.slots_per_day {
    db.bookings.insert(request.key(), request)
  }
}
