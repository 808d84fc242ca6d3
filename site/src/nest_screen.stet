// The coordinator's screen for one nest.
import ../../share/wording
import ../../src/nests { ShownNest }
import ./layout { Office }
import ./nest_forms { DetailsDialog }
import ./roster_screen
import ./stages { Stages }
import ./watch_points { WatchPoints }

view NestScreen(id: Text) at "/nests/{id}" in Office {
  live nest = await Server.nests.one(id)
  live today = await Server.nests.today()
  var editing: ShownNest? = none

  <title>{@nest.details.name}</title>
  <header>
    <hgroup>
      <h1>{@nest.details.name}</h1>
      <p>{wording.watch(@nest.details)}</p>
    </hgroup>
    <a class="button" href={roster_screen.address(id, 0, @today)}>"See its roster"</a>
    <button on.click={@editing = @nest}>"Edit details"</button>
  </header>
  <Stages nest={@nest} today={@today}/>
  <WatchPoints nest={@nest}/>
  if @editing is some(as_it_was) { <DetailsDialog nest={as_it_was} on.close={@editing = none}/> }
}
