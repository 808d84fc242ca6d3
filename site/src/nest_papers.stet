// A nest's directions and its watchers' notes, as the coordinator sees them.
import calls
import editing { Draft }
import widgets/dialog
import widgets/toasts
import ../../src/directions { Current, Reader }
import ../../src/nests { ShownNest }
import ../../src/notes { ShownNote }
import ./note_views { Quote }

pub view DirectionsEditor(nest_id: Str, current: Current) {
  var draft = Draft.of(current.text)

  <section>
    <h2>"Directions " <span class="badge danger">"Confidential"</span></h2>

    // Even an unsaved draft is kept off the device.
    <form
      edits={edit @draft}
      key={nest_id}
      data-never-store=""
      on.submit={
        await Server.directions.write(nest_id, form)
        toasts.show("The directions are saved.", kind: :success)
      }
    >
      <div>
        <label>
          "How to reach the watch points"
          <textarea rows="5" value={edit @draft}></textarea>
        </label>
      </div>
      <small class="muted">
        "A confirmed watcher sees these from the day before their shift until it ends."
      </small>
      <div><button>"Save directions"</button></div>
    </form>
    <h3>"Who can read them now"</h3>
    if current.readers.is_empty() {
      <p id="readers">"Only the coordinator."</p>
    } else {
      <ReaderList id="readers" readers={current.readers}/>
    }
    if not current.past_watchers.is_empty() {
      <h3>"Who had them for a shift that they kept"</h3>
      <ReaderList id="past-watchers" readers={current.past_watchers}/>
    }
    if not current.dropouts.is_empty() {
      <h3>"Who had them, and then withdrew or was stood down"</h3>
      <ReaderList id="dropouts" readers={current.dropouts}/>
    }
  </section>
}

view ReaderList(readers: [Reader], ...ul) {
  <ul class="list" ...>
    for reader in readers {
      <li><div><span>{reader.name}</span><small>{reader.email}</small></div></li>
    }
  </ul>
}

pub view NoteLog(nest: ShownNest, log: [ShownNote]) {
  <section>
    <h2>"Latest notes"</h2>
    if log.is_empty() { <p class="empty">"No watcher has left a note yet."</p> }
    <ul class="list">
      for note in log key (note.shift.slot, note.shift.point, note.author_id) {
        <LoggedNote note={note} point_name={nest.points.get(note.shift.point)?.name else ""}/>
      }
    </ul>
  </section>
}

view LoggedNote(note: ShownNote, point_name: Str) {
  live decision = calls.deciding_on(note)

  <li>
    <div><small>{point_name}</small><Quote note={note}/></div>
    <button
      class="small ghost"
      aria-label="Remove {note.author}'s note"
      on.click={
        if await dialog.confirm(
          "Remove {note.author}'s note?",
          accept: "Remove note",
          is_destructive: true,
        ) {
          await Server.notes.remove(@decision.seen)
        }
      }
    >
      "Remove"
    </button>
  </li>
}
