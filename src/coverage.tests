import ../share/duty { Duty }
import ../share/shift { Shift }
import ./helpers { alder, march }

const noon = slots.at(march(1), 12)

// A place on Monday's 12:00 shift. The times are minutes after that.
fn watch(from: Int?, until: Int?, duty: Duty = :recorder) -> Booking {
  Booking {
    shift: Shift { nest_id: "alder", point: 0, slot: noon },
    member_id: "ann",
    duty,
    ticket: "",
    standing: if until is some(minutes) { :left(slots.start(noon) + minutes) } else { :confirmed },
    stepped_in_at: from.map(minutes => slots.start(noon) + minutes),
  }
}

// How that shift is drawn, and when its unguarded hours begin.
fn at_noon(listed: [Booking]) -> (Cover, List<Int>) {
  period = periods(Nest { details: alder, points: [] }, listed).first_where(it => it.slot == noon)
    else never
  (period.cover, period.unguarded_hours.map(hour => hour % 24))
}

test "only the whole hours after someone stepped in are guarded" {
  expect at_noon([watch(0, none)]) == (:no_warden, [])
  expect at_noon([watch(each(1, 60), none)]) == (:partly, [12])
  expect at_noon([watch(each(61, 120), none)]) == (:partly, [12, 13])
  expect at_noon([watch(121, none)]) == (:unguarded, [12, 13, 14])
  expect at_noon([watch(30, 150)]) == (:partly, [12, 14])
}

test "two people can share a shift's hours, but not one hour or a warden's watch" {
  expect at_noon([watch(none, 90), watch(90, none)]) == (:partly, [13])
  expect at_noon([watch(none, 60, :warden), watch(60, none, :warden)]) == (:no_warden, [])
  expect at_noon([watch(0, none, :warden)]) == (:warden, [])
}
