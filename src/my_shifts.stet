// A member's own coming shifts.
import server/backend { Now, User }
import ../share/slots { Minute }
import ./access
import ./bookings { Booking }
import ./club_clock
import ./roster_names { Entry }
import ./state { State }

pub data MyShift { entry: Entry, place_name: Text, companions: List<Entry>, waiting_ahead: Int }

export query list(user: User, db: State, now: Now) -> List<MyShift> {
  minute = club_clock.at(now)
  access.all_own_bookings(db, user, slots.first_coming(minute))
    .filter(it => it.is_active(minute))
    .map(it => describe(db, it, minute))
}

fn describe(db: State, own: Booking, now: Minute) -> MyShift {
  others = bookings.on_shift_except_leavers(db, own.shift).filter(it => it != own)
  MyShift {
    entry: roster_names.entry(db, own, now),
    place_name: db.place_name(own.shift),
    companions: others.filter(it => it.is_confirmed()).map(it => roster_names.entry(db, it, now)),
    waiting_ahead: others.count(it => not it.is_confirmed() and it.turn() < own.turn()),
  }
}
