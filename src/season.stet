// The coordinator's view of the whole season, and of the hours that will soon be unguarded.
import json { Json }
import time { Date }
import server/backend { Now, Staff }
import ../share/shift { Shift }
import ../share/slots { Minute, Slot, slots_per_week }
import ./bookings
import ./club_clock
import ./coverage { Period }
import ./gaps
import ./nests { ShownNest }
import ./roster
import ./state { Nest, State }

// Hours that are unguarded. The slot that's under way counts with the next seven days.
pub data Unguarded { so_far: Int, next_week: Int, later: Int }

pub data NestChart { nest: ShownNest, periods: List<Period>, unguarded: Unguarded }

pub type Reason = under_way | stepped_in | needs_watcher | crowded_out | closed

// Unguarded hours in a row that have the same reason. Unlike a `gaps.Gap`, a run can span several
// shifts, or be the start of one that someone has since stepped in to.
pub data UnguardedRun { nest_id: Text, nest_name: Text, start: Minute, hours: Int, reason: Reason }

pub data Season { today: Date, charts: List<NestChart>, runs: List<UnguardedRun> }

// Callers already know the runs by this name.
Season is Json { runs as "gaps" }

export query overview(_: Staff, db: State, now: Now) -> Season {
  minute = club_clock.at(now)
  this_slot = slots.current(minute)
  var season = Season { today: slots.today(minute), charts: [], runs: [] }
  for (id, nest) in db.nests.all().to_list() {
    periods = coverage.periods(nest, bookings.all_at_nest(db, id))
    soon = periods.filter(it => this_slot <= it.slot < this_slot + slots_per_week)
    unguarded = Unguarded {
      so_far: coverage.unguarded_hours(periods.filter(it => it.slot < this_slot)),
      next_week: coverage.unguarded_hours(soon),
      later: coverage.unguarded_hours(periods.filter(it => it.slot >= this_slot + slots_per_week)),
    }

    season.charts.push(NestChart { nest: nests.shown(id, nest), periods, unguarded })
    season.runs.extend(runs_in(db, id, nest, soon, minute))
  }

  season.runs.sort_by(run => run.start)
  season
}

fn runs_in(
  db: State,
  nest_id: Str,
  nest: Nest,
  periods: [Period],
  now: Minute,
) -> List<UnguardedRun> {
  var runs = List<UnguardedRun>()
  for Period { slot, unguarded_hours, .. } in periods {
    if unguarded_hours.is_empty() { continue }
    reason = reason_for(db, nest_id, nest, slot, now)
    for hour in unguarded_hours {
      start = hour * 60
      if runs.last() is some(run) and run.start + run.hours * 60 == start and run.reason == reason {
        runs[runs.size - 1].hours += 1
      } else {
        runs.push(UnguardedRun { nest_id, nest_name: nest.details.name, start, hours: 1, reason })
      }
    }
  }

  runs
}

fn reason_for(db: State, nest_id: Str, nest: Nest, slot: Slot, now: Minute) -> Reason {
  if gaps.is_covered(db, nest_id, slot) { return :stepped_in }
  statuses = List.filled_by(
    nest.points.size,
    point => roster.status(db, nest, Shift { nest_id, point, slot }, now),
  )
  if statuses.has(:under_way) { return :under_way }
  if statuses.any(it => it is :open(_)) { return :needs_watcher }
  if statuses.has(:full_at_handover) { :crowded_out } else { :closed }
}
