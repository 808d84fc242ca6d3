// What every member may know about a nest. Its directions are kept apart from all of this.
import time { Date }

// `event` is what the coordinator records to begin the stage.
pub table Stage | label: Str  | event: Str {
  courtship     | "Courtship" | "pairing"
  eggs          | "On eggs"   | "laying"
  chicks        | "Chicks"    | "hatching"
  fledged       | "Fledged"   | "fledging"
}

pub type Name = Text
  where not it.is_blank() and it.char_count() <= 60, "Enter a name of up to 60 characters."

pub type Cap = Int where 0 <= it <= 99, "Enter a cap from 0 to 99."

pub data Caps { courtship: Cap, eggs: Cap, chicks: Cap, fledged: Cap }

pub fn Caps.during(self, stage: Stage) -> Cap {
  match stage {
    :courtship => @courtship
    :eggs => @eggs
    :chicks => @chicks
    :fledged => @fledged
  }
}

pub data WatchPoint { name: Name, caps: Caps }

pub type SeasonDay = Date where 2000 <= it.year <= 2999, "Enter a date from 2000 to 2999."
pub type ShiftHour = Int where 0 <= it <= 24 and it % 3 == 0, "Shifts change every three hours."

// A nest is watched between two hours of each day of its season. These are its hours from now on,
// so ask the server's `Nest` whether a shift is watched.
pub data Details {
  name: Name,
  species: Name,
  first_day: SeasonDay,
  last_day: SeasonDay,
  from_hour: ShiftHour,
  until_hour: ShiftHour,
}
  where first_day <= last_day, "The season can't end before it begins.",
    time.days_between(first_day, last_day) <= 365, "A season lasts at most a year.",
    from_hour < until_hour, "The day's watch has to end after it begins."

// The days of laying, hatching and fledging, as far as those have been recorded.
pub data Breeding { days: List<SeasonDay> = [] } where days.size <= 3

pub fn Breeding.stage(self) -> Stage { Stage.all[@days.size] }

pub fn Breeding.next_stage(self) -> Stage? { Stage.all.get(@days.size + 1) }

pub fn Breeding.stage_on(self, day: Date) -> Stage { Stage.all[@days.count(it => it <= day)] }
