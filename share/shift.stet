import ./slots { Slot }

// One slot at one watch point. `point` is a position in the nest's list of them.
pub data Shift { nest_id: Text, point: Int, slot: Slot }

pub fn Shift.is_at_same_point(self, other: Shift) -> Bool {
  @nest_id == other.nest_id and @point == other.point
}

// Whether one person would have to be in two places to do both. Staying on at the same watch point
// is fine, but elsewhere the handover gets in the way.
pub fn Shift.clashes_with(self, other: Shift) -> Bool {
  not @is_at_same_point(other) and (@slot - other.slot).abs() <= 1
}
