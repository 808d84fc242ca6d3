// The list of nests.
import ../../share/wording
import ../../src/nests
import ../../src/sample
import ./labels { StageBadge }
import ./layout { Office }
import ./nest_forms { NewNestDialog }

view NestsScreen() at "/nests" in Office {
  live all_nests = await Server.nests.list()
  var is_adding = false

  <title>"Nests"</title>
  <header>
    <h1>"Nests"</h1>
    <button class="primary" on.click={@is_adding = true}>"Add a nest"</button>
  </header>
  if @is_adding { <NewNestDialog on.close={@is_adding = false}/> }
  if @all_nests.is_empty() {
    <div class="empty">
      <p>
        "There are no nests yet. Add one, or try the roster with three invented nests and their watchers."
      </p>
      <button on.click={await Server.sample.load()}>"Load a sample season"</button>
    </div>
  }
  <ul class="list">
    for nest in @all_nests {
      <li>
        <div>
          <a href="/nests/{nest.id}"><strong>{nest.details.name}</strong></a>
          <small>{wording.watch(nest.details)}</small>
        </div>
        <StageBadge stage={nest.breeding.stage()}/>
      </li>
    }
  </ul>
}
