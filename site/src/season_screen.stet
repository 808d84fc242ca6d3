// The coordinator's season chart, and the unguarded hours of the coming week.
import fields
import extra/data_table { DataTable }
import widgets/tooltips
import ../../share/slots { Minute }
import ../../share/wording
import ../../src/season { NestChart, Reason, UnguardedRun }
import ./appeal_dialog { AppealDialog }
import ./layout { Office }
import ./roster_screen
import ./season_chart { ChartKey, SeasonChart }

view SeasonScreen() at "/season" in Office {
  live overview = await Server.season.overview()
  var is_appealing = false

  <title>"Season"</title>
  <header>
    <hgroup>
      <h1>"Season"</h1>
      <p>"An hour is guarded if one person holds a confirmed place at the nest for all of it."</p>
    </hgroup>
    <ChartKey/>
  </header>
  if @overview.charts.is_empty() {
    <p class="empty"><a href="/nests">"Add a nest, and its season will be charted here."</a></p>
    return
  }
  for chart in @overview.charts key chart.nest.id {
    <div class="card stack">
      <ChartHeading chart={chart}/>
      <SeasonChart nest={chart.nest} periods={chart.periods} today={@overview.today}/>
    </div>
  }
  <section>
    <header class="row">
      <h2>"Gaps in the next seven days"</h2>
      <button class="primary end" on.click={@is_appealing = true}>"Ask for cover…"</button>
    </header>
    <RunTable runs={@overview.runs}/>
  </section>
  if @is_appealing {
    <AppealDialog all_nests={@overview.charts.map(it => it.nest)} on.close={@is_appealing = false}/>
  }
  <tooltips.Tooltips/>
}

view ChartHeading(chart: NestChart) {
  live hours = chart.unguarded

  <header class="row">
    <hgroup>
      <h2><a href="/nests/{chart.nest.id}">{chart.nest.details.name}</a></h2>
      <p>{wording.watch(chart.nest.details)}</p>
    </hgroup>
    <dl class="figures end">
      <div><dt>"Unguarded so far"</dt><dd>"{@hours.so_far.with_commas()} h"</dd></div>
      <div>
        <dt>"In the next 7 days"</dt>
        <dd class.danger={@hours.next_week > 0}>"{@hours.next_week} h"</dd>
      </div>
      <div><dt>"After that"</dt><dd>"{@hours.later.with_commas()} h"</dd></div>
    </dl>
  </header>
}

data Line { start: Minute, hours: Int, nest_id: Text, nest: Text, why: Text }

Line is fields.Fields

view RunTable(runs: [UnguardedRun]) {
  live lines = runs.map(run => Line {
    start: run.start,
    hours: run.hours,
    nest_id: run.nest_id,
    nest: run.nest_name,
    why: explain(run.reason),
  })

  live columns = [
    data_table.column("from", "From", has_data: false),
    data_table.column("nest", "Nest", filter: true),
    data_table.column("why", "Why", filter: true),
    data_table.column("hours", "Hours"),
  ]
  live table = data_table.table(@lines, it => "{it.nest_id} {it.start}", @columns)

  <DataTable table={@table} label="Gaps" empty="Every hour of the next seven days is guarded.">
    view cell(line, field) {
      if field == "from" {
        <a href={roster_screen.address(line.nest_id, 0, slots.today(line.start))}>
          {wording.minute(line.start)}
        </a>
      } else {
        "{@table.cell_text(line, field)}"
      }
    }
  </DataTable>
}

table explain(reason: Reason) -> Str {
  :under_way     => "Nobody is there now"
  :stepped_in    => "Someone has since stepped in"
  :needs_watcher => "Needs a watcher"
  :crowded_out   => "No room at the handover"
  :closed        => "Every watch point is closed"
}
