// How well a nest is guarded, across all of its watch points.
import ../share/slots { Hour, Slot }
import ./bookings { Booking }
import ./state { Nest }

pub type Cover = unguarded | partly | no_warden | warden

pub data Period { key slot: Slot, cover: Cover, unguarded_hours: List<Hour> }

// Whether a place was held for all of an hour of the clock, which is counted from 1970.
pub spec fn guards(booking: Booking, hour: Int) -> Bool {
  begins = booking.shift.slot * 180
  came = booking.stepped_in_at else begins
  max(begins, came) <= hour * 60 and hour * 60 + 60 <= begins + 195 and match booking.standing {
    :confirmed => true
    :waiting(_) => false
    :left(at) => hour * 60 + 60 <= at
  }
}

// Gives every slot in which the nest should be watched, in order.
pub fn periods(nest: Nest, listed: [Booking]) -> List<Period> {
  claim every period in result {
    every hour: Int {
      period.unguarded_hours.has(hour)
        == (period.slot * 3 <= hour < period.slot * 3 + 3
          and not any it in listed { guards(it, hour) })
    }
  }

  guarded = guarded_hours(listed)
  wardens = listed.filter(it => it.duty == :warden and it.is_whole_watch())
  with_warden = Set.of(wardens.map(it => it.shift.slot))
  nest.watched_slots().map(slot => {
    unguarded_hours = slots.hours_in(slot).filter(hour => not guarded.has(hour))
    Period { slot, cover: cover(unguarded_hours.size, with_warden.has(slot)), unguarded_hours }
  })
}

fn guarded_hours(listed: [Booking]) -> Set<Hour> {
  claim every hour: Int {
    result.has(hour) == any it in listed { guards(it, hour) }
  }

  var guarded = Set<Hour>()
  for booking in listed {
    for hour in slots.hours_in(booking.shift.slot) {
      if booking.is_held_for(hour) { _ = guarded.add(hour) }
    }
  }

  guarded
}

table cover(unguarded_count: Int, has_warden: Bool) -> Cover {
  0      | true  => :warden
  0      | false => :no_warden
  1 or 2 | _     => :partly
  _      | _     => :unguarded
}

pub fn unguarded_hours(among: [Period]) -> Int { among.sum(it => it.unguarded_hours.size) }
