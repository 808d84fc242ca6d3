// How days and shifts are written. The page and the mail both use these, so that everyone reads
// the club's time in the same form, wherever their device thinks it is.
import time { Date }
import ./nest { Details }
import ./slots { Minute, Slot }

const weekdays: [Str; 7] = ["Mon", "Tue", "Wed", "Thu", "Fri", "Sat", "Sun"]

pub fn weekday(date: Date) -> Text { weekdays[date.weekday() - 1] }
pub fn month(date: Date) -> Text { time.month_names[date.month - 1].first_bytes(3) }

pub fn short_day(date: Date) -> Text { "{date.day} {month(date)}" }
pub fn day(date: Date) -> Text { "{weekday(date)} {short_day(date)}" }

pub fn hour(of_day: Int) -> Text { "{of_day.zero_pad(2)}:00" }

pub fn hours(slot: Slot) -> Text {
  first = slots.hour_of(slot)
  last = (first + slots.hours_per_slot) % 24
  "{hour(first)}–{last.zero_pad(2)}:{slots.handover_minutes}"
}

pub fn shift(slot: Slot) -> Text { "{day(slots.day_of(slot))}, {hours(slot)}" }

pub fn clock(at: Minute) -> Text { "{(at / 60 % 24).zero_pad(2)}:{(at % 60).zero_pad(2)}" }
pub fn minute(at: Minute) -> Text { "{day(slots.today(at))} at {clock(at)}" }

pub fn watch(details: Details) -> Text {
  Details { species, first_day, last_day, from_hour, until_hour, .. } = details
  daily: Text = if until_hour - from_hour == 24 {
    "day and night"
  } else {
    "{hour(from_hour)}–{hour(until_hour)}"
  }

  "{species}, watched {daily} from {short_day(first_day)} to {short_day(last_day)} {last_day.year}"
}

test "a shift is written with its day, and runs to the end of its handover" {
  sunday = Date.of(2027, 3, 7) else never
  expect shift(slots.at(sunday, 6)) == "Sun 7 Mar, 06:00–09:15"
  expect shift(slots.at(sunday, 21)) == "Sun 7 Mar, 21:00–00:15"
  expect shift(slots.at(sunday, 21) + 1) == "Mon 8 Mar, 00:00–03:15"
  expect minute(slots.minute_at(sunday, 23, 5)) == "Sun 7 Mar at 23:05"
}
