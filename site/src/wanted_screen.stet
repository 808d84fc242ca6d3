// The gaps that a member could fill, across all nests.
import ../../share/shift { Shift }
import ../../share/wording
import ../../src/wanted { Wanted }
import ./layout { Shell }
import ./shift_dialog { ShiftDialog }

view WantedScreen() at "/wanted" in Shell {
  live gaps = await Server.wanted.list()
  var chosen: Shift? = none

  <title>"Watchers wanted"</title>
  <header>
    <hgroup>
      <h1>"Watchers wanted"</h1>
      <p>
        "Nobody is confirmed for these shifts in the next seven days, and there's room for you. Choose a watch point to take one."
      </p>
    </hgroup>
  </header>

  // The dialog stays if its gap leaves the list, to say that someone else got there first.
  if @chosen is some(shift) { <ShiftDialog shift={shift} on.close={@chosen = none}/> }
  if @gaps.is_empty() {
    <p class="empty">"There are no gaps that you could fill in the next seven days."</p>
  }
  <ul class="list" id="wanted">
    for gap in @gaps key (gap.nest_id, gap.slot) { <GapRow gap={gap} on.choose={@chosen = value}/> }
  </ul>
}

view GapRow(gap: Wanted, on.choose: Shift) {
  <li>
    <div>
      <strong>{wording.shift(gap.slot)}</strong>
      <p>
        {gap.nest_name}
        if gap.is_under_way { " " <span class="badge warning">"Under way"</span> }
      </p>
    </div>
    <span class="row points">
      for open in gap.points {
        <button
          aria-label="Watch at {open.name}, {gap.nest_name}, {wording.shift(gap.slot)}"
          on.click={on.choose(Shift { nest_id: gap.nest_id, point: open.point, slot: gap.slot })}
        >
          "Watch at {open.name}"
        </button>
      }
    </span>
  </li>
}
