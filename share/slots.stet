// The club's timetable. Each day is cut into slots of three hours, which are numbered straight
// through midnight, so the shift after slot n is always n + 1.
import time { Date }

pub const hours_per_slot = 3
pub const slots_per_day = 8
pub const slots_per_week = 7 * slots_per_day

// Each shift stays on this long into the next.
pub const handover_minutes = 15

// Slot 0 began on 1 January 1970. The limit is in the year 8814, and keeps a slot's day a Date.
pub type Slot = Int where 0 <= it <= 20_000_000

// What the club's clock shows, as minutes from the start of 1970.
pub type Minute = Int

// An hour of that clock, which is counted in the same way.
pub type Hour = Int

pub fn minute_at(day: Date, hour: time.Hour, minute: time.MinuteOrSecond = 0) -> Minute {
  (day.day_number() * 24 + hour) * 60 + minute
}

// The slot that has this hour in it.
pub fn at(day: Date, hour: Int) -> Slot { day.day_number() * slots_per_day + hour / hours_per_slot }

pub fn on(day: Date) -> List<Slot> {
  List.filled_by(slots_per_day, i => at(day, i * hours_per_slot))
}

pub fn current(now: Minute) -> Slot { now / (hours_per_slot * 60) }
pub fn today(now: Minute) -> Date { day_of(current(now)) }

pub fn days_after(day: Date, count: Int) -> Date { Date.from_day_number(day.day_number() + count) }

pub fn day_of(slot: Slot) -> Date { Date.from_day_number(slot / slots_per_day) }
pub fn eve_of(slot: Slot) -> Date { days_after(day_of(slot), -1) }
pub fn hour_of(slot: Slot) -> Int { slot % slots_per_day * hours_per_slot }

pub fn start(slot: Slot) -> Minute { slot * hours_per_slot * 60 }
pub fn end(slot: Slot) -> Minute { start(slot) + hours_per_slot * 60 + handover_minutes }

pub fn hours_in(slot: Slot) -> [Hour; 3] {
  first = slot * hours_per_slot
  [first, first + 1, first + 2]
}

pub fn has_begun(slot: Slot, now: Minute) -> Bool { now >= start(slot) }
pub fn has_ended(slot: Slot, now: Minute) -> Bool { now >= end(slot) }

// The first slot whose shift hasn't ended. During a handover, that's the outgoing one.
pub fn first_coming(now: Minute) -> Slot {
  require now >= handover_minutes
  claim every slot: Slot { (slot < result) == has_ended(slot, now) }

  current(now - handover_minutes)
}
