// The list of nests.
import ../../src/nests
import ../../src/sample
import ./labels { StageBadge }
import ./layout { Shell }

view NestsScreen() at "/nests" in Shell {
  live all_nests = await Server.nests.list()

  <title>"Nests"</title>
  <h1>"Nests"</h1>
  if @all_nests.is_empty() {
    <div class="empty">
      <p>
        "There are no nests yet. Add one, or try the roster with three invented nests and their watchers."
      </p>
      <button on.click={await Server.sample.load()}>"Load a sample season"</button>
    </div>
  }
  <ul class="list">
    for nest in @all_nests {
      <li>
        <div>{nest.details.name} <small>{nest.details.species}</small></div>
        <StageBadge stage={nest.breeding.stage()}/>
      </li>
    }
  </ul>
}
