// Which of a nest's shifts are watched. New hours leave the shifts that are over as they were, so
// each shift goes by the hours that it had.
part of state

// The first and last hours of the watch as they were during a slot, or will be.
fn Nest.hours_during(self, slot: Int) -> (ShiftHour, ShiftHour) {
  past = @past_hours.first_where(it => slot < it.replaced_in)
    else return (@details.from_hour, @details.until_hour)
  (past.from_hour, past.until_hour)
}

// Whether a slot is within the watch hours, even if its day is out of season.
pub fn Nest.is_in_hours(self, slot: Slot) -> Bool {
  (from_hour, until_hour) = @hours_during(slot)
  from_hour <= slots.hour_of(slot) < until_hour
}

pub fn Nest.is_watched(self, slot: Slot) -> Bool {
  @details.first_day <= slots.day_of(slot) <= @details.last_day and @is_in_hours(slot)
}

pub fn Nest.watched_slots(self) -> List<Slot> {
  @details.first_day.through(@details.last_day)
    .flat_map(slots.on)
    .filter(slot => @is_in_hours(slot))
}

pub fn Nest.set_details(edit self, details: Details, now: Minute) {
  claim self == Nest { ..old self, details, past_hours: @past_hours }

  // A shift whose three hours are over stays as it was, and any other follows the new hours.
  claim every slot: Slot {
    @is_in_hours(slot)
      == if slot * 180 + 180 <= now {
        (old self).is_in_hours(slot)
      } else {
        details.from_hour <= slot * 3 % 24 < details.until_hour
      }
  }

  this_slot = slots.current(now)
  (from_hour, until_hour) = @hours_during(this_slot - 1)

  // This drops any that were replaced in this same slot, or later by a clock that has been set
  // back.
  if @past_hours.find_where(it => it.replaced_in >= this_slot) is some(i) {
    @past_hours.truncate(i)
  }

  @past_hours.push(PastHours { replaced_in: this_slot, from_hour, until_hour })
  @details = details
}
