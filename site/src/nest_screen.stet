// The coordinator's screen for one nest.
import ../../share/wording
import ../../src/nests
import ./layout { Office }
import ./roster_screen
import ./stages { Stages }

view NestScreen(id: Text) at "/nests/{id}" in Office {
  live nest = await Server.nests.one(id)
  live today = await Server.nests.today()

  <title>{@nest.details.name}</title>
  <header>
    <hgroup>
      <h1>{@nest.details.name}</h1>
      <p>{wording.watch(@nest.details)}</p>
    </hgroup>
    <a class="button" href={roster_screen.address(id, 0, @today)}>"See its roster"</a>
  </header>
  <Stages nest={@nest} today={@today}/>
}
