import tasks

// In these tests people asked in the order of their names, so Ann has the earliest ticket.
fn warden(name: Str, slot: Slot = 1) -> Place {
  Place { member_id: name, slot, duty: :warden, ticket: name }
}

fn recorder(name: Str, slot: Slot = 1) -> Place { Place { ..warden(name, slot), duty: :recorder } }
fn learner(name: Str, slot: Slot = 1) -> Place { Place { ..warden(name, slot), duty: :learner } }

// Lists who is confirmed, by name, and then the waiting list in its order.
fn outcome(cap: Cap, confirmed: [Place], waiting: [Place], current_slot: Slot = 0) -> Text {
  rota = settle(cap, confirmed, waiting, current_slot)
  names = rota.confirmed.map(it => it.member_id).sorted()
  "{names.join(" ")} | {rota.waiting.map(it => it.member_id).join(" ")}".trim()
}

test "the shifts on both sides count against the cap, but not against each other" {
  expect outcome(2, [warden("ann", each(0, 2)), warden("bo")], [recorder("cy")]) == "ann bo | cy"
  expect outcome(2, [warden("ann", 0), warden("bo", 2)], [recorder("cy")]) == "ann bo cy |"
}

test "someone who stays on counts once at the handover" {
  expect outcome(1, [warden("ann", 0)], [warden("bo"), warden("ann")]) == "ann ann | bo"
}

test "a learner needs a warden on their own shift" {
  expect outcome(9, [warden("ann", 0), recorder("bo")], [learner("cy")]) == "ann bo | cy"
  expect outcome(9, [warden("ann")], [learner("cy")]) == "ann cy |"
}

test "a learner who has lost their warden goes to the head of the waiting list" {
  expect outcome(2, [learner("di")], [learner("bo"), learner("cy")]) == "| di bo cy"
}

test "a learner at the head comes back with the next warden, before those behind them" {
  expect outcome(2, [], [learner("di"), warden("bo"), recorder("cy")]) == "bo di | cy"
}

test "nobody waiting displaces someone who is confirmed" {
  expect outcome(2, [warden("cy"), learner("di")], [warden("ann")]) == "cy di | ann"
}

test "learners are stood down first, then recorders, then wardens, and the latest of each first" {
  full = [learner("ann"), recorder("cy"), recorder("bo"), warden("ed"), warden("di")]
  expect outcome(4, full, [warden("flo")]) == "bo cy di ed | ann flo"
  expect outcome(3, full, []) == "bo di ed | cy ann"
  expect outcome(1, full, []) == "di | ed bo cy ann"
  expect outcome(0, full, []) == "| di ed bo cy ann"
}

test "a shift's only recorder is kept before the next shift's second warden" {
  expect outcome(2, [warden("ann"), warden("bo"), recorder("cy", 0)], []) == "ann cy | bo"
}

test "a shift that's ending is stood down first, in the usual order" {
  both = [recorder("ann", 0), warden("bo", 0), learner("cy", 0), warden("di"), learner("ed")]
  expect outcome(4, both, [], current_slot: 1) == "ann bo di ed | cy"
  expect outcome(3, both, [], current_slot: 1) == "bo di ed | ann cy"
  expect outcome(2, both, [], current_slot: 1) == "di ed | bo ann cy"
}

type Few = Int where 0 <= it <= 4

// Counts heads by the clock, without the rota's idea of a handover.
fn most_at_once(confirmed: [Place]) -> Int {
  var most = 0
  for minute in 0..1000 by 5 {
    there = confirmed.filter(it => it.slot * 180 <= minute < it.slot * 180 + 195)
    most = max(most, Set.of(there.map(it => it.member_id)).size)
  }

  most
}

test "a new cap is kept, and stands down no more people than it has to" (
  requests: List<(Few, Few, Duty)>,
  old_cap: Few,
  new_cap: Few,
) {
  var asked = List<Place>()
  for i, (member, slot, duty) in requests {
    if asked.any(it => it.member_id == "{member}" and it.slot == slot) { continue }
    asked.push(Place { member_id: "{member}", slot, duty, ticket: i.zero_pad(4) })
  }

  before = settle(old_cap, [], asked, current_slot: 0)
  after = settle(new_cap, before.confirmed, before.waiting, current_slot: 0)
  expect most_at_once(before.confirmed) <= old_cap and most_at_once(after.confirmed) <= new_cap
  for place in after.waiting.filter(it => it.duty != :learner) {
    expect most_at_once(after.confirmed + [place]) > new_cap
  }

  if new_cap >= old_cap { expect before.confirmed.all(it => after.confirmed.has(it)) }

  // With room for a handover, every shift that was guarded still is.
  if new_cap >= 2 {
    expect before.confirmed.all(it => not crew(after.confirmed, it.slot).is_empty())
  }
}

// ## The longest season

fn all_year(crew: [Place]) -> List<Place> {
  crew.flat_map(place => List.filled_by(366 * 8, slot => Place { ..place, slot }))
}

// Gives how many are confirmed. It fails if that takes more CPU time than the server gives a call.
fn confirmed_in_time(cap: Cap, confirmed: [Place], waiting: [Place]) -> Int {
  tasks.isolated(
    limits: tasks.Limits { cpu: :total(10s) },
    () => settle(cap, confirmed, waiting, current_slot: 0).confirmed.size,
  )
}

test "a higher cap calls up one of three who wait for each shift of a year, within a call's time" {
  set_time_limit(2m)
  waiting = all_year([recorder("bo"), recorder("cy"), learner("di")]).sorted_by(it => it.slot)
  expect confirmed_in_time(2, all_year([warden("ann")]), waiting) == 2 * 366 * 8
}

// The same four ask for every shift, one whole season at a time or else shift by shift.
test "any change of cap to a year's roster is settled within a call's time" (
  duties: [Duty; 4],
  is_by_shift: Bool,
  old_cap: Few,
) {
  set_time_limit(10m)
  crew = List.filled_by(4, i => Place { ..warden("{i}"), duty: duties[i] })
  one_shift = settle(old_cap, [], crew, current_slot: 0)
  var waiting = all_year(one_shift.waiting)
  if is_by_shift { waiting.sort_by(it => it.slot) }
  for new_cap in 0..=4 {
    expect confirmed_in_time(new_cap, all_year(one_shift.confirmed), waiting)
      == 366 * 8
        * settle(new_cap, one_shift.confirmed, one_shift.waiting, current_slot: 0).confirmed.size
  }
}
