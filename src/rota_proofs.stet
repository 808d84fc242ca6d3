// What follows from `settle`'s claims for the people on the roster. None of this is ever run.
part of rota

pub spec fn are_listed_once(places: [Place]) -> Bool {
  places.all_distinct(place => (place.member_id, place.slot))
}

// A learner with no confirmed warden ends up ahead of everyone who was already waiting, unless a
// warden comes off the list while there's still room for both of them.
pub proof fn learner_returns_to_the_head(
  cap: Cap,
  confirmed: [Place],
  waiting: [Place],
  current_slot: Slot,
  learner: Place,
) {
  require are_listed_once(confirmed + waiting)
  require confirmed.has(learner)
    and learner.duty == :learner
    and not has_warden(confirmed, learner.slot)
  claim if settle(cap, confirmed, waiting, current_slot) returns rota {
    if rota.confirmed.has(learner) {
      any other in waiting {
        other.slot == learner.slot and other.duty == :warden and rota.confirmed.has(other)
      }
    } else {
      any turn in 0..rota.waiting.size {
        rota.waiting[turn] == learner
          and every ahead in rota.waiting[..turn] { not waiting.has(ahead) }
      }
    }
  }
}

// While the cap has room for all who are confirmed, nobody loses a place, whoever is waiting. The
// one exception is a learner with no warden.
pub proof fn nobody_is_displaced(
  cap: Cap,
  confirmed: [Place],
  waiting: [Place],
  current_slot: Slot,
) {
  require are_listed_once(confirmed + waiting)
  require every slot: Int { people_at_handover(confirmed, slot) <= cap }
  claim if settle(cap, confirmed, waiting, current_slot) returns rota {
    every place in confirmed {
      rota.confirmed.has(place)
        or (place.duty == :learner and not has_warden(confirmed, place.slot))
    }
  }

  if settle(cap, confirmed, waiting, current_slot) returns rota {
    // Look at the moment before the first newcomer was called.
    first_new =
      rota.confirmed.find_where(place => not confirmed.has(place)) else rota.confirmed.size
    kept = rota.confirmed[..first_new]
    prove are_listed_once(rota.confirmed + rota.waiting)
    prove every place in confirmed { kept.has(place) or not can_join(kept, cap, place) }
    prove every place in confirmed {
      if not kept.has(place) { has_room(kept, cap, place) }
    } by {
      fewer_places_are_fewer_people(kept + [place], confirmed, place.slot)
      fewer_places_are_fewer_people(kept + [place], confirmed, place.slot + 1)
    }
  }
}

// Someone confirmed who changes role stays confirmed, whoever is waiting, unless they become a
// learner with no other warden.
pub proof fn new_role_keeps_the_place(
  before: Rota,
  confirmed: [Place],
  waiting: [Place],
  current_slot: Slot,
  position: Int,
  duty: Duty,
) {
  require 0 <= position < confirmed.size and confirmed.size == before.confirmed.size
  require every i, place in before.confirmed {
    confirmed[i] == if i == position { Place { ..place, duty } } else { place }
  }

  require are_listed_once(confirmed + waiting)
  require duty != :learner or any i, other in before.confirmed {
    i != position and other.slot == confirmed[position].slot and other.duty == :warden
  }

  claim if settle(before.cap, confirmed, waiting, current_slot) returns rota {
    rota.confirmed.has(confirmed[position])
  }

  prove every slot: Int { people_at_handover(confirmed, slot) <= before.cap } by {
    pigeonhole(
      names_at_handover(confirmed, slot),
      name => name,
      names_at_handover(before.confirmed, slot),
    )
  }

  nobody_is_displaced(before.cap, confirmed, waiting, current_slot)
}

// Those who are there as `slot` begins.
spec fn names_at_handover(places: [Place], slot: Int) -> [Text] {
  claim result.size == people_at_handover(places, slot)
  claim every place in places {
    if slot - 1 <= place.slot <= slot { result.has(place.member_id) }
  }

  claim every name in result {
    any place in places { place.member_id == name and slot - 1 <= place.slot <= slot }
  }

  claim if are_listed_once(places) { result.all_distinct(name => name) }

  incoming = places.filter(place => place.slot == slot)
  outgoing = places.filter(place => place.slot + 1 == slot)
  leaving = outgoing.filter(place => not incoming.any(it => it.member_id == place.member_id))
  there = incoming + leaving
  prove every place in outgoing {
    any it in there { it.member_id == place.member_id }
  }

  prove every place in incoming {
    any it in there { it.member_id == place.member_id }
  }

  prove every place in there { there.map(it => it.member_id).has(place.member_id) }
  prove if are_listed_once(places) { incoming.all_distinct(place => place.member_id) }
  prove if are_listed_once(places) { leaving.all_distinct(place => place.member_id) }
  prove if are_listed_once(places) { there.all_distinct(place => place.member_id) }
  there.map(place => place.member_id)
}

proof fn fewer_places_are_fewer_people(few: [Place], all: [Place], slot: Int) {
  require are_listed_once(few) and every place in few { all.has(place) }
  claim people_at_handover(few, slot) <= people_at_handover(all, slot)

  pigeonhole(names_at_handover(few, slot), name => name, names_at_handover(all, slot))
}

pub proof fn crowd_is_counted(crowd: [Place], places: [Place], slot: Int) {
  require crowd.all_distinct(it => it.member_id)
  require every it in crowd { places.has(it) and slot - 1 <= it.slot <= slot }
  claim crowd.size <= people_at_handover(places, slot)

  pigeonhole(crowd, it => it.member_id, names_at_handover(places, slot))
}

proof fn distant_shifts_are_unaffected(confirmed: [Place], cap: Cap, added: Place) {
  claim every place: Place {
    if (place.slot - added.slot).abs() > 1 {
      can_join(confirmed + [added], cap, place) == can_join(confirmed, cap, place)
    }
  }

  prove every place: Place {
    if (place.slot - added.slot).abs() > 1 {
      has_room(confirmed + [added], cap, place) == has_room(confirmed, cap, place)
    }
  } by {
    // Room for a place depends only on the handovers at its start and its end.
    distant_handover_is_unaffected(confirmed, added, place, place.slot)
    distant_handover_is_unaffected(confirmed, added, place, place.slot + 1)
  }
}

proof fn distant_handover_is_unaffected(confirmed: [Place], added: Place, place: Place, slot: Int) {
  require added.slot != slot and added.slot + 1 != slot
  claim people_at_handover(confirmed + [added] + [place], slot)
    == people_at_handover(confirmed + [place], slot)
}

proof fn adding_places_shuts_nobody_out(
  holders: [Place],
  kept: [Place],
  more: [Place],
  cap: Cap,
  current_slot: Slot,
) {
  require yield_only_to_later(holders, kept, cap, current_slot)
  require kept.size <= more.size and more[..kept.size] == kept
  claim yield_only_to_later(holders, more, cap, current_slot)
}
