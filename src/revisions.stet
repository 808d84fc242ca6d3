// Changes to a nest. Any of them can cost someone their place, so the coordinator previews each
// one, and it's only saved if it still does just what she was shown.
import calls { Seen }
import codec
import sha256
import time { Date }
import server/backend { Now, Staff, Tx }
import ../share/duty { Duty }
import ../share/nest { Breeding, Details, SeasonDay, Stage, WatchPoint }
import ../share/news { News }
import ../share/slots { Minute, Slot }
import ../share/wording
import ./access
import ./account
import ./bookings { Booking }
import ./club_clock
import ./coverage
import ./notices { Cause }
import ./planning { Move }
import ./state { Nest, State }

// A `point` just past the last one is added.
pub type Revision =
  | next_stage(SeasonDay)
  | previous_stage
  | details(Details)
  | point(Int, WatchPoint)

// `version` is that of the nest which the coordinator was looking at.
pub data Proposal { nest_id: Text, version: Int, revision: Revision }

pub data Affected { ticket: Text, name: Text, duty: Duty, slot: Slot, point_name: Text, news: News }
pub data NewCap { point_name: Text, before: Int, after: Int }

// The hours are those from now to the end of the season. A confirmation passes back `fingerprint`,
// since `affected` can be too long for a request.
pub data Impact {
  caps: List<NewCap>,
  affected: List<Affected>,
  fingerprint: Text,
  unguarded_before: Int,
  unguarded_after: Int,
}

pub type Preview = possible(Impact) | refused(reason: Text)

export query preview(_: Staff, db: State, now: Now, proposal: Proposal) -> Preview {
  :possible(impact(db, proposal, club_clock.at(now)) catch refusal {
    return :refused(refusal.message)
  })
}

export mutation confirm(
  _: Staff,
  edit db: State,
  edit tx: Tx,
  proposal: Proposal,
  seen: Seen<Text>,
) {
  now = club_clock.at(tx.now)
  seen.check_unchanged(
    impact(db, proposal, now).fingerprint,
    message: "The roster has changed since this preview. Check the list, and confirm again.",
  )

  saved = access.nest(db, proposal.nest_id)
  db.nests.put(proposal.nest_id, revised(saved, proposal, now))
  cause = Cause { sentence: explain(saved, proposal.revision) }
  planning.replan(edit db, edit tx, proposal.nest_id, cause, _ => {})
}

fn revised(saved: Nest, proposal: Proposal, now: Minute) -> Nest {
  if proposal.version != saved.version {
    fail calls.invalid("This nest has changed since you began. Please look at it and start again.")
  }

  var nest = Nest { ..saved, version: saved.version + 1 }
  match proposal.revision {
    :next_stage(day) => nest.breeding = advanced(saved.breeding, day, slots.today(now))
    :previous_stage =>
      _ = nest.breeding.days.pop() else fail calls.invalid("Nothing has been recorded yet.")
    :details(details) => nest.set_details(details, now)
    :point(i, point) if i == saved.points.size => nest.points.push(point)
    :point(i, point) if 0 <= i < saved.points.size => nest.points[i] = point
    :point(_, _) => fail calls.not_found("That watch point isn't on the roster.")
  }

  nest
}

fn advanced(breeding: Breeding, day: SeasonDay, today: Date) -> Breeding {
  next = breeding.next_stage() else fail calls.invalid("These birds have already fledged.")
  if day > today {
    fail calls.invalid("You can't record {next.event} for a day that hasn't come.")
  }

  if breeding.days.last() is some(last) and day < last {
    fail calls.invalid("That's before {breeding.stage().event}, which was on {wording.day(last)}.")
  }

  Breeding { days: breeding.days + [day] }
}

fn explain(saved: Nest, revision: Revision) -> Text {
  match (revision, saved.breeding.next_stage()) {
    (:next_stage(_), some(next)) => "The coordinator recorded {next.event}, so the cap has changed."
    (:previous_stage, _) =>
      "The coordinator took back the record of {saved.breeding.stage().event}."
    (:details(_), _) => "The coordinator changed the days or hours of the watch."
    else => "The coordinator changed the cap."
  }
}

fn impact(db: State, proposal: Proposal, now: Minute) -> Impact {
  saved = access.nest(db, proposal.nest_id)
  nest = revised(saved, proposal, now)
  current = bookings.coming_except_leavers(db, proposal.nest_id, now)
  planned = planning.plan(proposal.nest_id, nest, current, now)
  moves = planning.moves(current, planned)

  var caps = List<NewCap>()
  for i, point in nest.points {
    caps.push(NewCap { point_name: point.name, before: saved.cap(i), after: nest.cap(i) })
  }

  // The hours that someone has guarded still count, whether they've left already or would now.
  this_slot = slots.current(now)
  gone =
    bookings.all_between(db, proposal.nest_id, this_slot, this_slot).filter(it => it.has_left())
  going = planning.departures(moves, now)
  Impact {
    caps,
    affected: moves.map(move => affected_by(db, nest, move)),
    fingerprint: fingerprint(moves),
    unguarded_before: unguarded_from(now, saved, current + gone),
    unguarded_after: unguarded_from(now, nest, planned + gone + going),
  }
}

// A ticket stands for one member's place on one shift.
fn fingerprint(moves: [Move]) -> Text {
  lines = moves.map(it => "{it.booking.ticket} {it.booking.duty.name} {it.news.name}")
  codec.hex(sha256.sha256(lines.join("\n")))
}

fn affected_by(db: State, nest: Nest, move: Move) -> Affected {
  Booking { shift, member_id, duty, ticket, .. } = move.booking
  (name, point_name) = (account.name_of(db, member_id), nest.points[shift.point].name)
  Affected { ticket, name, duty, slot: shift.slot, point_name, news: move.news }
}

fn unguarded_from(now: Minute, nest: Nest, listed: [Booking]) -> Int {
  coverage.unguarded_hours(
    coverage.periods(nest, listed).filter(it => it.slot >= slots.current(now))
  )
}
