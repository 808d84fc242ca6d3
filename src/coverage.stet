// How well a nest is guarded, across all of its watch points.
import ../share/nest { Details }
import ../share/slots { Slot }
import ./bookings { Booking }

pub type Cover = unguarded | partly | no_warden | warden

// The hours that are unguarded are the slot's last.
pub data Period { key slot: Slot, cover: Cover, unguarded_hours: Int }

// Gives every slot in which the nest should be watched, in order.
pub fn periods(details: Details, listed: [Booking]) -> List<Period> {
  var longest_watch = Map<Int, Int>()
  for booking in listed {
    slot = booking.shift.slot
    longest_watch[slot] = max(longest_watch.get(slot) else 0, booking.hours_held())
  }

  wardens = listed.filter(it => it.duty == :warden and it.is_whole_watch())
  with_warden = Set.of(wardens.map(it => it.shift.slot))
  details.all_slots().map(slot => {
    guarded_hours = longest_watch.get(slot) else 0
    Period {
      slot,
      cover: cover(guarded_hours, with_warden.has(slot)),
      unguarded_hours: slots.hours_per_slot - guarded_hours,
    }
  })
}

table cover(guarded_hours: Int, has_warden: Bool) -> Cover {
  0      | _     => :unguarded
  1 or 2 | _     => :partly
  _      | false => :no_warden
  _      | true  => :warden
}

pub fn unguarded_hours(among: [Period]) -> Int { among.sum(it => it.unguarded_hours) }
