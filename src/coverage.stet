// How well a nest is guarded, across all of its watch points.
import ../share/nest { Details }
import ../share/slots { Slot }
import ./bookings { Booking }

pub type Cover = unguarded | no_warden | warden

pub data Period { key slot: Slot, cover: Cover }

// Gives every slot in which the nest should be watched, in order.
pub fn periods(details: Details, listed: [Booking]) -> List<Period> {
  confirmed = listed.filter(it => it.is_confirmed())
  guarded = Set.of(confirmed.map(it => it.shift.slot))
  with_warden = Set.of(confirmed.filter(it => it.duty == :warden).map(it => it.shift.slot))
  details.all_slots()
    .map(slot => Period { slot, cover: cover(guarded.has(slot), with_warden.has(slot)) })
}

table cover(has_anyone: Bool, has_warden: Bool) -> Cover {
  false | _     => :unguarded
  true  | false => :no_warden
  true  | true  => :warden
}

pub fn unguarded_hours(among: [Period]) -> Int {
  among.count(it => it.cover == :unguarded) * slots.hours_per_slot
}
