// One nest's season, with a column for each day and a row for each shift.
import time { Date }
import ../../share/nest { Stage }
import ../../share/slots
import ../../share/wording
import ../../src/coverage { Period }
import ../../src/nests { ShownNest }
import ./roster_screen

pub view SeasonChart(nest: ShownNest, periods: [Period], today: Date) {
  live days = nest.details.first_day.through(nest.details.last_day)
  live by_slot = Map.of(periods, it => (it.slot, copy it))

  // There's a row for each hour at which a shift was ever watched.
  live rows = Set.of(periods.map(it => slots.hour_of(it.slot))).keys().sorted()

  <div class="chart">
    <div class="hours" aria-hidden="true">
      for hour in @rows { <span>{wording.hour(hour)}</span> }
    </div>
    <div class="plot">
      <StageBand nest={nest} days={@days}/>
      <div class="days" class.long={@days.size > 140}>
        for day in @days key day {
          <DayColumn
            nest_id={nest.id}
            day={day}
            today={today}
            periods={@rows.map(hour => @by_slot.get(slots.at(day, hour)).map(it => copy it))}
          />
        }
      </div>
    </div>
  </div>
}

view StageBand(nest: ShownNest, days: [Date]) {
  <div class="band">
    for stage in Stage.all {
      length = days.count(day => nest.breeding.stage_on(day) == stage)
      if length > 0 {
        <span class="stage stage-{stage.name}" style.flex-grow="{length}">{stage.label}</span>
      }
    }
  </div>
}

// A season has too many days to tab through. The table of gaps has links for the keyboard.
view DayColumn(nest_id: Str, day: Date, today: Date, periods: [Period?]) {
  live hours = periods.sum(it => it?.unguarded_hours.size else 0)
  live distance = time.days_between(today, day).abs()
  live summary: Text = "{wording.day(day)}: {@hours.with_noun("hour", "hours")} unguarded"

  <a
    class="day"
    class.today={day == today}
    href={roster_screen.address(nest_id, 0, day)}
    tabindex="-1"
    aria-label={@summary}
    data-tip={@summary}
  >
    for row, period in periods key row {
      if period is some(it) {
        <span class="period cover-{it.cover.name}"></span>
      } else {
        <span></span>
      }
    }
    if day == today {
      <small>"Today"</small>
    } else if day.weekday() == 1 and @distance > 5 {
      <small class.minor={day.day > 7 or @distance < 18}>{wording.short_day(day)}</small>
    }
  </a>
}

pub view ChartKey() {
  <ul class="key">
    <li><span class="swatch cover-warden"></span>"Warden on watch throughout"</li>
    <li><span class="swatch cover-no_warden"></span>"Guarded without a warden"</li>
    <li><span class="swatch cover-partly"></span>"Partly guarded (1 or 2 of 3 hours)"</li>
    <li><span class="swatch cover-unguarded"></span>"Unguarded"</li>
    <li><span class="swatch"></span>"Not watched"</li>
  </ul>
}
