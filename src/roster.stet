// One watch point's week, as every member sees it.
import time { Date }
import server/backend { Now, User }
import ../share/duty { Duty }
import ../share/shift { Shift }
import ../share/slots { Minute }
import ./access
import ./bookings
import ./club_clock
import ./nests { ShownNest }
import ./roster_names { Entry, Leaver }
import ./rota
import ./state { Nest, State }

pub type Status =
  | off_hours
  | out_of_season
  | ended
  | under_way
  | closed
  | full
  | full_at_handover
  | open(places: Int)

pub data Cell {
  shift: Shift,
  status: Status,
  confirmed: List<Entry>,
  leavers: List<Leaver>,
  waiting: List<Duty>,
  own: Entry?,
}

pub data Day { key date: Date, cells: List<Cell> }

// `earlier` and `later` are the neighbouring weeks' Mondays, if the season has those weeks.
pub data Week {
  nest: ShownNest,
  point: Int,
  cap: Int,
  today: Date,
  days: List<Day>,
  earlier: Date?,
  later: Date?,
}

// Gives the season's nearest week to `day`, which is today by default, or none if there are no
// nests.
export query week(
  user: User,
  db: State,
  now: Now,
  nest_id: Text?,
  point: Int,
  day: Date?,
) -> Week? {
  minute = club_clock.at(now)
  today = slots.today(minute)
  id = nest_id else try default_nest(db, today)
  nest = access.nest_of(db, Shift { nest_id: id, point, slot: slots.current(minute) })
  details = nest.details
  monday = min(max(day else today, details.first_day), details.last_day).monday()
  sunday = slots.days_after(monday, 6)

  var days = monday.through(sunday).map(date => Day {
    date,
    cells: slots.on(date)
      .map(slot => cell(db, user, nest, Shift { nest_id: id, point, slot }, minute)),
  })

  // The hours may have changed during the week, but its days all have the same rows.
  hours =
    Set.of(days.flat_map(it => it.cells.filter(needs_row)).map(it => slots.hour_of(it.shift.slot)))
  for edit shown in days {
    shown.cells.retain(it => hours.has(slots.hour_of(it.shift.slot)))
  }

  Week {
    nest: nests.shown(id, nest),
    point,
    cap: nest.cap(point),
    today,
    days,
    earlier: if monday > details.first_day { slots.days_after(monday, -7) } else { none },
    later: if sunday < details.last_day { slots.days_after(monday, 7) } else { none },
  }
}

// Shorter hours take people off a shift that's under way, and their record has to stay in view.
fn needs_row(shown: Cell) -> Bool {
  not shown.leavers.is_empty() or match shown.status {
    :off_hours => false
    :out_of_season => not shown.confirmed.is_empty()
    else => true
  }
}

// The first nest whose season isn't over, or else the newest.
fn default_nest(db: State, today: Date) -> Text? {
  for row in db.nests.all() {
    if row.value().details.last_day >= today { return row.key() }
  }

  db.nests.all().keys().last()
}

fn cell(db: State, user: User, nest: Nest, shift: Shift, now: Minute) -> Cell {
  active = bookings.on_shift_except_leavers(db, shift).filter(it => it.is_active(now))
  listed = active.map(it => roster_names.entry(db, it, now))
  Cell {
    shift,
    status: status(db, nest, shift, now),
    confirmed: listed.filter(it => it.is_confirmed),
    leavers: roster_names.leavers(db, shift),
    waiting: listed.filter(it => not it.is_confirmed).map(it => it.duty),
    own: listed.first_where(it => it.member_id == user.id),
  }
}

// The places are those for a newcomer. Someone who stays on may fit where they wouldn't.
pub fn status(db: State, nest: Nest, shift: Shift, now: Minute) -> Status {
  if not nest.is_in_hours(shift.slot) { return :off_hours }
  if not nest.is_watched(shift.slot) { return :out_of_season }
  if slots.has_ended(shift.slot, now) { return :ended }
  if slots.has_begun(shift.slot, now) { return :under_way }

  (cap, nearby) = (nest.cap(shift.point), bookings.confirmed_around(db, shift))
  busiest = max(rota.at_handover(nearby, shift.slot), rota.at_handover(nearby, shift.slot + 1))
  if cap == 0 { return :closed }
  if busiest < cap { return :open(cap - busiest) }
  if nearby.count(it => it.slot == shift.slot) < cap { :full_at_handover } else { :full }
}
