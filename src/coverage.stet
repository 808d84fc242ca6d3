// How well a nest is guarded, across all of its watch points.
import ../share/nest { Details }
import ../share/slots { Slot }
import ./bookings { Booking }

pub type Cover = unguarded | partly | no_warden | warden

// The hours that are unguarded are the slot's last.
pub data Period { key slot: Slot, cover: Cover, unguarded_hours: Int }

// Whether a place was held for all of an hour of the clock, which is counted from 1970.
pub spec fn guards(booking: Booking, hour: Int) -> Bool {
  begins = booking.shift.slot * 180
  begins <= hour * 60 and hour * 60 + 60 <= begins + 195 and match booking.standing {
    :confirmed => true
    :waiting(_) => false
    :left(at) => hour * 60 + 60 <= at
  }
}

// Gives every slot in which the nest should be watched, in order.
pub fn periods(details: Details, listed: [Booking]) -> List<Period> {
  claim every period in result {
    every hour in 0..3 {
      (hour < 3 - period.unguarded_hours) == any it in listed { guards(it, period.slot * 3 + hour) }
    }
  }

  longest_watch = longest_watches(listed)
  wardens = listed.filter(it => it.duty == :warden and it.is_whole_watch())
  with_warden = Set.of(wardens.map(it => it.shift.slot))
  details.all_slots().map(slot => {
    guarded_hours = longest_watch.get(slot) else 0
    Period {
      slot,
      cover: cover(guarded_hours, with_warden.has(slot)),
      unguarded_hours: slots.hours_per_slot - guarded_hours,
    }
  })
}

// The most whole hours that anyone held a place for, by slot.
fn longest_watches(listed: [Booking]) -> Map<Int, Int> {
  claim are_longest(result, listed)

  var longest = Map<Int, Int>()
  for booking in listed {
    slot = booking.shift.slot
    longest[slot] = max(longest.get(slot) else 0, booking.hours_held())
  }

  longest
}

spec fn are_longest(longest: Map<Int, Int>, listed: [Booking]) -> Bool {
  every slot: Int {
    every hour in 0..3 {
      (hour < (longest.get(slot) else 0)) == any it in listed { guards(it, slot * 3 + hour) }
    }
  }
}

table cover(guarded_hours: Int, has_warden: Bool) -> Cover {
  0      | _     => :unguarded
  1 or 2 | _     => :partly
  _      | false => :no_warden
  _      | true  => :warden
}

pub fn unguarded_hours(among: [Period]) -> Int { among.sum(it => it.unguarded_hours) }
