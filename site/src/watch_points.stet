// A nest's watch points, with each one's cap at every stage.
import fields
import extra/data_table
import ../../share/nest { Stage }
import ../../src/nests { ShownNest }
import ./nest_forms { PointDialog }

data Line { position: Int, name: Text }

Line is fields.Fields

pub view WatchPoints(nest: ShownNest) {
  var editing: (ShownNest, Int)? = none
  live lines =
    List.filled_by(nest.points.size, i => Line { position: i, name: nest.points[i].name })
  live columns = [data_table.column("name", "Watch point", sortable: false)]
    + Stage.all.map(stage => data_table.column(stage.name, stage.label, has_data: false))
    + [data_table.actions_column("Edit", width: 72)]
  live table = data_table.table(@lines, it => "{it.position}", @columns, is_paged: false)

  <section>
    <header>
      <h2>"Caps on people"</h2>
      <button class="ghost" on.click={@editing = (nest, nest.points.size)}>
        "Add a watch point"
      </button>
    </header>
    <data_table.Table table={@table} label="Watch points">
      view cell(line, field) {
        if Stage.from_name(field) is some(stage) {
          cap = nest.points[line.position].caps.during(stage)
          if stage == nest.breeding.stage() {
            <strong class="badge stage stage-{stage.name}">"{cap} now"</strong>
          } else {
            "{cap}"
          }
        } else if field == "name" {
          {line.name}
        } else {
          <button
            class="small"
            aria-label="Edit {line.name}"
            on.click={@editing = (nest, line.position)}
          >
            "Edit"
          </button>
        }
      }
    </data_table.Table>
  </section>
  if @editing is some((as_it_was, position)) {
    <PointDialog nest={as_it_was} position={position} on.close={@editing = none}/>
  }
}
