// What a member needs to know before they set out, for each watch point where they're confirmed.
import time { Date }
import server/backend { Now, User }
import ../share/shift { Shift }
import ../share/slots { Minute }
import ./access
import ./bookings
import ./club_clock
import ./notes { ShownNote }
import ./state { State }

pub type Way = open(directions: Text) | opens_on(Date)

// `shift` is the member's next one there. Until `notes_open_on`, `notes` has none but their own.
pub data Briefing {
  shift: Shift,
  place_name: Text,
  way: Way,
  notes: List<ShownNote>,
  notes_open_on: Date?,
}

export query mine(user: User, db: State, now: Now) -> List<Briefing> {
  claim if succeeds and club_clock.at(now) returns minute {
    every briefing in result {
      is_for(briefing, db, user, minute) and has_own_way(briefing, db, user, minute)
    }
  }

  minute = club_clock.at(now)
  var briefings = List<Briefing>()
  for booking in access.all_own_bookings(db, user, slots.first_coming(minute)) {
    shift = booking.shift
    if not booking.is_confirmed() or briefings.any(it => it.shift.is_at_same_point(shift)) {
      continue
    }

    eve = slots.eve_of(shift.slot)
    way: Way = match access.directions(db, user, shift.nest_id, minute) {
      some(text) => :open(text)
      none => :opens_on(eve)
    }

    are_notes_open = access.are_notes_open(db, user, shift.nest_id, shift.point, minute)
    briefings.push(Briefing {
      shift,
      place_name: db.place_name(shift),
      way,
      notes: notes.latest(db, user, shift.nest_id, shift.point, minute),
      notes_open_on: if are_notes_open { none } else { eve },
    })
  }

  briefings
}

// Whether it has only directions and notes that this user may read now.
spec fn is_for(briefing: Briefing, db: State, user: User, now: Minute) -> Bool {
  (briefing.way is :opens_on(_)
      or access.may_read_directions(db, user, briefing.shift.nest_id, now))
    and every note in briefing.notes {
      access.may_read_note(db, user, bookings.key_of(note.shift, note.author_id), now)
    }
}

// Whether it has its own nest's directions whenever the user may read them, and no other text.
spec fn has_own_way(briefing: Briefing, db: State, user: User, now: Minute) -> Bool {
  if access.directions(db, user, briefing.shift.nest_id, now) returns readable {
    match briefing.way {
      :open(text) => readable == text
      :opens_on(_) => readable is none
    }
  }
}
