// Decides who is confirmed at one watch point, and who waits. Every change to the roster, from one
// person's request to a new stage, ends with a call to `settle`.
part rota_proofs

import ../share/duty { Duty }
import ../share/nest { Cap }
import ../share/slots { Minute, Slot }

// Someone's place on a shift. A `ticket` sorts after those of all earlier requests.
pub data Place {
  member_id: Text,
  slot: Slot,
  duty: Duty,
  ticket: Text,
  stepped_in_at: Minute? = none,  // This is only carried along, and decides nothing here.
}

pub type Rota {
  pub readonly cap: Cap,
  pub readonly confirmed: List<Place> = [],
  pub readonly waiting: List<Place> = [],  // with the head first
}
  // No handover has more people than the cap, and nor has any shift.
  claim every slot: Int { people_at_handover(@confirmed, slot) <= @cap }
  claim every slot: Int { crew(@confirmed, slot).size <= @cap }
  // No learner is confirmed without a warden on the same shift.
  claim every place in @confirmed {
    place.duty != :learner
      or any other in @confirmed { other.slot == place.slot and other.duty == :warden }
  }

// The claims' own count of who is there as `slot` begins: its shift, and those who are leaving.
spec fn people_at_handover(places: [Place], slot: Int) -> Int {
  incoming = places.filter(place => place.slot == slot)
  outgoing = places.filter(place => place.slot + 1 == slot)
  incoming.size + outgoing.count(place => not incoming.any(it => it.member_id == place.member_id))
}

fn crew(places: [Place], slot: Int) -> List<Place> { places.filter(place => place.slot == slot) }

fn crew_before(places: [Place], slot: Int) -> List<Place> {
  places.filter(place => place.slot + 1 == slot)
}

// How many people are there as `slot` begins. Someone who stays on counts once.
pub fn at_handover(confirmed: [Place], slot: Int) -> Int {
  headcount(crew_before(confirmed, slot), crew(confirmed, slot))
}

fn headcount(outgoing: [Place], incoming: [Place]) -> Int {
  incoming.size + outgoing.count(place => not incoming.any(it => it.member_id == place.member_id))
}

// Why a place can't be confirmed.
pub type Obstacle = full | full_at_start | full_at_end | no_warden

pub fn obstacle(confirmed: [Place], cap: Cap, place: Place) -> Obstacle? {
  claim (result is none) == can_join(confirmed, cap, place)

  if crowding(confirmed, cap, place) is some(found) { return found }
  is_accompanied = confirmed.any(it => it.slot == place.slot and it.duty == :warden)
  if place.duty == :learner and not is_accompanied { :no_warden } else { none }
}

spec fn can_join(confirmed: [Place], cap: Cap, place: Place) -> Bool {
  opaque

  has_room(confirmed, cap, place) and (place.duty != :learner or has_warden(confirmed, place.slot))
}

spec fn has_warden(places: [Place], slot: Int) -> Bool {
  any place in places { place.slot == slot and place.duty == :warden }
}

spec fn has_room(confirmed: [Place], cap: Cap, place: Place) -> Bool {
  people_at_handover(confirmed + [place], place.slot) <= cap
    and people_at_handover(confirmed + [place], place.slot + 1) <= cap
}

fn crowding(confirmed: [Place], cap: Cap, place: Place) -> Obstacle? {
  claim (result is none) == has_room(confirmed, cap, place)

  joined = crew(confirmed, place.slot) + [place]
  prove people_at_handover(confirmed + [place], place.slot)
    == headcount(crew_before(confirmed, place.slot), joined)
  prove people_at_handover(confirmed + [place], place.slot + 1)
    == headcount(joined, crew(confirmed, place.slot + 1))

  if joined.size > cap { return :full }
  if headcount(crew_before(confirmed, place.slot), joined) > cap { return :full_at_start }
  if headcount(joined, crew(confirmed, place.slot + 1)) > cap { return :full_at_end }
  none
}

// Keeps those who were confirmed for as long as they fit, puts the others at the head of the
// waiting list, and then fills whatever room is left from that list. A place before `current_slot`
// is in its closing handover.
pub fn settle(cap: Cap, confirmed: [Place], waiting: [Place], current_slot: Slot) -> Rota {
  claim result.cap == cap

  // Nobody is lost, added or listed twice.
  claim is_permutation(result.confirmed + result.waiting, confirmed + waiting)

  // Nobody is left waiting who could be confirmed.
  claim every place in result.waiting { not can_join(result.confirmed, cap, place) }

  // Those who lose a place go to the head of the list, and the others keep their order.
  claim is_in_turn(result.waiting, confirmed, waiting)

  // Nobody is confirmed while someone ahead of them could have been.
  claim were_called_in_turn(result.confirmed, result.waiting, cap, confirmed, waiting)

  // No warden or recorder loses a later place so that one which is ending can be kept.
  claim yield_only_to_later(confirmed, result.confirmed, cap, current_slot)

  var rota = keep_those_who_fit(cap, confirmed, current_slot)
  spec kept = rota.confirmed

  // This starts again from the head each time, since a warden makes way for a learner ahead of
  // them.
  rota.waiting.extend(waiting)
  var is_blocked = List.filled(rota.waiting.size, false)
  while rota.confirm_next(edit is_blocked) {
    // Those who were kept stay at the front, so whoever they shut out is still shut out by them.
    invariant kept.size <= rota.confirmed.size and rota.confirmed[..kept.size] == kept

    // Taking the first who fits from a list that's in order passes over nobody who has priority.
    invariant is_in_turn(rota.waiting, confirmed, waiting)
      and were_called_in_turn(rota.confirmed, rota.waiting, cap, confirmed, waiting)
  }

  proof adding_places_shuts_nobody_out(confirmed, kept, rota.confirmed, cap, current_slot)
  rota
}

fn keep_those_who_fit(cap: Cap, confirmed: [Place], current_slot: Slot) -> Rota {
  claim result.cap == cap and is_permutation(result.confirmed + result.waiting, confirmed)
  claim yield_only_to_later(confirmed, result.confirmed, cap, current_slot)

  in_order = confirmed.sorted_by(place => order_of_keeping(confirmed, place, current_slot))
  prove every j, later in in_order {
    if later.slot >= current_slot {
      every it in in_order[..j] { it.slot >= current_slot }
    }
  }

  var rota = Rota { cap }
  for done, place in in_order {
    invariant is_permutation(rota.confirmed + rota.waiting, in_order[..done])

    // Every later place has been tried before the first that's ending.
    invariant yield_only_to_later(in_order[..done], rota.confirmed, cap, current_slot)

    spec before = rota.confirmed
    prove every it in before { in_order[..done].has(it) }
    rota.add(place)
    proof adding_places_shuts_nobody_out(
      in_order[..done],
      before,
      rota.confirmed,
      cap,
      current_slot,
    )
    prove place.slot < current_slot
      or place.duty == :learner
      or rota.confirmed.has(place)
      or is_shut_out_by_later(place, rota.confirmed, before.size, cap, current_slot)
  }

  rota
}

// Whether each warden and recorder whose shift isn't ending is kept, or else has no room beside
// others whose shifts aren't.
spec fn yield_only_to_later(holders: [Place], kept: [Place], cap: Cap, current_slot: Slot) -> Bool {
  every place in holders {
    place.slot < current_slot
      or place.duty == :learner
      or kept.has(place)
      or any count: Int { is_shut_out_by_later(place, kept, count, cap, current_slot) }
  }
}

spec fn is_shut_out_by_later(
  place: Place,
  kept: [Place],
  count: Int,
  cap: Cap,
  current_slot: Slot,
) -> Bool {
  opaque

  0 <= count <= kept.size
    and not can_join(kept[..count], cap, place)
    and every it in kept[..count] { it.slot >= current_slot }
}

// Whether `first` may go before `second`, as they were already confirmed or had waited longer.
spec fn has_priority(first: Place, second: Place, confirmed: [Place], waiting: [Place]) -> Bool {
  confirmed.has(first) or any j in 0..waiting.size {
    waiting[j] == second and any i in 0..j { waiting[i] == first }
  }
}

pub spec fn is_in_turn(queue: [Place], confirmed: [Place], waiting: [Place]) -> Bool {
  every j in 0..queue.size {
    every i in 0..j { has_priority(queue[i], queue[j], confirmed, waiting) }
  }
}

// `called` is in the order in which they were given their places.
spec fn were_called_in_turn(
  called: [Place],
  left: [Place],
  cap: Cap,
  confirmed: [Place],
  waiting: [Place],
) -> Bool {
  every k in 0..called.size {
    every passed in called[k + 1..] + left {
      if can_join(called[..k], cap, passed) { has_priority(called[k], passed, confirmed, waiting) }
    }
  }
}

fn Rota.fits(self, place: Place) -> Bool { obstacle(@confirmed, @cap, place) is none }

fn Rota.add(edit self, place: Place) {
  claim is_permutation(@confirmed + @waiting, old @confirmed + old @waiting + [place])

  if @fits(place) { @confirmed.push(place) } else { @waiting.push(place) }
}

// Confirms the first person waiting who fits. Returns false if nobody does.
//
// `is_blocked` marks those who are known not to fit, since trying them all again for each place
// would take too long on a full season. A newcomer only changes that on their shift or next to it.
fn Rota.confirm_next(edit self, edit is_blocked: List<Bool>) -> Bool {
  proved require @are_truly_blocked(is_blocked)
  claim @are_truly_blocked(is_blocked)
  claim is_permutation(@confirmed + @waiting, old @confirmed + old @waiting)

  next = @first_to_fit(is_blocked) else return false
  called = @waiting.remove(next)
  proof distant_shifts_are_unaffected(@confirmed, @cap, called)
  @confirmed.push(called)
  is_blocked = List.filled_by(@waiting.size, turn => {
    (turn < next or is_blocked[turn + 1]) and (@waiting[turn].slot - called.slot).abs() > 1
  })

  true
}

fn Rota.first_to_fit(self, is_blocked: [Bool]) -> Int? {
  proved require @are_truly_blocked(is_blocked)
  claim result == @waiting.find_where(place => can_join(@confirmed, @cap, place))

  for turn, place in @waiting {
    if not is_blocked[turn] and @fits(place) { return turn }
  }

  none
}

spec fn Rota.are_truly_blocked(self, is_blocked: [Bool]) -> Bool {
  is_blocked.size == @waiting.size and every turn, place in @waiting {
    if is_blocked[turn] { not can_join(@confirmed, @cap, place) }
  }
}

// People are stood down in the reverse of this order. A shift that's ending comes last, since it
// has only minutes left. Otherwise the most senior person on each shift comes before anyone else,
// so that a lower cap thins every shift before it empties one.
fn order_of_keeping(
  confirmed: [Place],
  place: Place,
  current_slot: Slot,
) -> (Bool, Bool, (Int, Text)) {
  is_ending = place.slot < current_slot
  has_senior =
    confirmed.any(other => other.slot == place.slot and seniority(other) < seniority(place))
  (is_ending, has_senior, seniority(place))
}

fn seniority(place: Place) -> (Int, Text) { (Int(place.duty), place.ticket) }
