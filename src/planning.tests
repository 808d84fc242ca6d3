// histories.tests compares what's planned with a model, through the whole server.
import ../share/duty { Duty }
import ../share/nest { Caps, WatchPoint }
import ./helpers { alder, march }

type Who = Int where 0 <= it <= 4
type SmallCap = Int where 0 <= it <= 4
type FewSlots = Int where 0 <= it <= 2

fn nest_with_cap(cap: SmallCap) -> Nest {
  caps = Caps { courtship: cap, eggs: cap, chicks: cap, fledged: cap }
  Nest { details: alder, points: [WatchPoint { name: "Hide", caps }] }
}

test "during a handover, later shifts fare just as they would if the one that's ending were empty" (
  requests: [(Who, FewSlots, Duty); 10],
  old_cap: SmallCap,
) {
  ending = slots.at(march(2), 6)
  var asked = List<Booking>()
  for i, (who, offset, duty) in requests {
    shift = Shift { nest_id: "alder", point: 0, slot: ending + offset }
    request = Booking { shift, member_id: "{who}", duty, ticket: "{i}", standing: :waiting(i) }
    if not asked.any(it => it.key() == request.key()) { asked.push(request) }
  }

  everyone = plan("alder", nest_with_cap(old_cap), asked, slots.start(ending) - 1)
  later = everyone.filter(it => it.shift.slot > ending)
  for new_cap in 0..=4 {
    for now in [slots.start(ending + 1), slots.end(ending) - 1] {
      nest = nest_with_cap(new_cap)
      kept = plan("alder", nest, everyone, now).filter(it => it.is_confirmed())
      expect kept.filter(it => it.shift.slot > ending)
        == plan("alder", nest, later, now).filter(it => it.is_confirmed())
    }
  }
}
