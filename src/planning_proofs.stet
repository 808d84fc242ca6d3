// The words and lemmas that planning.stet's claims use. None of this is ever run.
part of planning

proof fn same_places_are_same_people(
  planned: [Booking],
  here: [Booking],
  wanted: [Booking],
  nest_id: Str,
  point: Int,
) {
  require is_permutation(planned.map(it => it.place()), here.map(it => it.place()))
  require every it in planned { it.shift.nest_id == nest_id and it.shift.point == point }
  require every it in here { it.shift.point == point and wanted.has(it) }
  claim are_from(planned, wanted, nest_id)
  claim if are_listed_once(here) { are_listed_once(planned) }

  permutation_distinct(
    planned.map(it => it.place()),
    here.map(it => it.place()),
    it => (it.member_id, it.slot),
  )
  prove every it in planned { here.map(other => other.place()).has(it.place()) }
}

spec fn are_listed_once(listed: [Booking]) -> Bool {
  listed.all_distinct(it => (it.member_id, it.shift.slot, it.shift.point))
}

spec fn are_from(planned: [Booking], wanted: [Booking], nest_id: Str) -> Bool {
  every it in planned {
    it.shift.nest_id == nest_id and any source in wanted {
      source.place() == it.place() and source.shift.point == it.shift.point
    }
  }
}

// Whether `current` is the nest's coming bookings, and `wanted` could take their place.
pub spec fn may_replace(
  saved: Bookings,
  nest_id: Str,
  current: [Booking],
  wanted: [Booking],
  now: Minute,
) -> Bool {
  safety.are_filed(saved)
    and safety.are_all_coming(current, saved, nest_id, now)
    and wanted.all_distinct(it => it.key())
    and every it in wanted { safety.is_coming(it, nest_id, now) }
}
