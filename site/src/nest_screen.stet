// The coordinator's screen for one nest.
import calls
import router
import widgets/dialog
import ../../share/wording
import ../../src/directions
import ../../src/nests { ShownNest }
import ../../src/notes
import ./layout { Office }
import ./nest_forms { DetailsDialog }
import ./nest_papers { DirectionsEditor, NoteLog }
import ./roster_screen
import ./stages { Stages }
import ./watch_points { WatchPoints }

view NestScreen(id: Text) at "/nests/{id}" in Office {
  live nest = await Server.nests.one(id)
  live today = await Server.nests.today()
  live current = await Server.directions.current(id)
  live log = await Server.notes.log(id)
  var editing: ShownNest? = none

  <title>{@nest.details.name}</title>
  <header>
    <hgroup>
      <h1>{@nest.details.name}</h1>
      <p>{wording.watch(@nest.details)}</p>
    </hgroup>
    <a class="button" href={roster_screen.address(id, 0, @today)}>"See its roster"</a>
    <button on.click={@editing = @nest}>"Edit details"</button>
  </header>
  <Stages nest={@nest} today={@today}/>
  <WatchPoints nest={@nest}/>
  <div class="columns">
    <DirectionsEditor nest_id={id} current={@current}/>
    <NoteLog nest={@nest} log={@log}/>
  </div>
  <div><RemoveButton nest={@nest}/></div>
  if @editing is some(as_it_was) {
    <DetailsDialog nest={as_it_was} on.close={@editing = none}/>
  }
}

view RemoveButton(nest: ShownNest) {
  live decision = calls.deciding_on(nest)

  fn remove() {
    detail = "Its directions, notes and past shifts go with it, and can't be brought back."
    if await dialog.confirm(
      "Remove {nest.details.name}?",
      detail: detail,
      accept: "Remove nest",
      is_destructive: true,
    ) {
      await Server.nests.remove(@decision.seen)
      router.replace("/nests")
    }
  }

  <button class="ghost" on.click={await remove()}>"Remove this nest…"</button>
}
