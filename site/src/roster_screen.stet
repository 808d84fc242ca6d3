// The roster shows one watch point a week at a time.
import icons { Icon }
import router
import time { Date }
import widgets/tabs
import ../../share/wording
import ../../src/nests
import ../../src/roster { Week }
import ./labels { DutyKey, StageBadge }
import ./layout { Shell }
import ./week_grid { WeekGrid }

view RosterScreen(nest: Text? = none, point: Int = 0, day: Date? = none) at "/roster" in Shell {
  live all_nests = await Server.nests.list()
  live week = await Server.roster.week(nest, point, day)

  <title>"Roster"</title>
  <header>
    <hgroup>
      <h1>"Roster"</h1>
      <p>
        "Choose a shift to put your name down. Each overlaps the next by 15 minutes, for the handover."
      </p>
    </hgroup>
  </header>
  if @week is some(week) {
    <tabs.Tabs
      id="nests"
      aria-label="Nests"
      items={@all_nests.map(it => it.id)}
      selected={week.nest.id}
      on.select={router.push(address(value, 0, week.days[0].date))}
    >
      view label(id) {
        {@all_nests.first_where(it => it.id == id)?.details.name else ""}
      }
    </tabs.Tabs>
    <tabs.Panel id="nests" class="stack">
      <Toolbar week={week}/>
      <WeekGrid week={week}/>
      <DutyKey/>
    </tabs.Panel>
  } else {
    <p class="empty">"There are no nests on the roster yet."</p>
  }
}

pub fn address(nest_id: Str, point: Int, day: Date) -> Href {
  "/roster?nest={nest_id}&point={point}&day={day}"
}

view Toolbar(week: Week) {
  live nest = week.nest
  live monday = week.days[0].date

  <div class="toolbar">
    <div>
      <h2>"{@nest.details.species}, {@nest.points[week.point].name}"</h2>
      <p class="row">
        <StageBadge stage={@nest.breeding.stage()}/>
        <span class="cap muted">
          if week.cap == 0 {
            "Closed at this stage"
          } else {
            "At most {week.cap.with_noun("person", "people")} at once, handovers included"
          }
        </span>
      </p>
    </div>
    if @nest.points.size > 1 {
      <div class="segmented" role="group" aria-label="Watch point">
        for i, point in @nest.points key i {
          <button
            aria-pressed={i == week.point}
            on.click={router.push(address(@nest.id, i, @monday))}
          >
            {point.name}
          </button>
        }
      </div>
    }
    <div class="row weeks">
      <WeekButton week={week} to={week.earlier} label="Earlier week">
        <Icon name={icons.chevron_left}/>
      </WeekButton>
      <strong>"{wording.short_day(@monday)} – {wording.short_day(week.days[6].date)}"</strong>
      <WeekButton week={week} to={week.later} label="Later week">
        <Icon name={icons.chevron_right}/>
      </WeekButton>
    </div>
  </div>
}

view WeekButton(week: Week, to: Date?, label: Str, children: view()) {
  <button
    class="icon"
    aria-label={label}
    disabled={to is none}
    on.click={if to is some(monday) { router.push(address(week.nest.id, week.point, monday)) }}
  >
    children()
  </button>
}
