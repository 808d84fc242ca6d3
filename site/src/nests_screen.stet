// The list of nests.
import ../../src/nests
import ./layout { Shell }

view NestsScreen() at "/" in Shell {
  live all_nests = await Server.nests.list()

  <title>"Nests"</title>
  <h1>"Nests"</h1>
  <ul class="list">
    for nest in @all_nests {
      <li>
        <div>{nest.details.name} <small>{nest.details.species}</small></div>
        <span class="badge">{nest.breeding.stage().label}</span>
      </li>
    }
  </ul>
}
