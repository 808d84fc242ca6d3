// Reading and writing a watcher's note.
import editing { Draft }
import widgets/toasts
import ../../share/wording
import ../../src/notes { OwnNote, ShownNote }

pub view Quote(note: ShownNote) {
  <div class="note">
    <p class="written">{note.text}</p>
    <small class="muted">"{note.author}, {wording.shift(note.shift.slot)}"</small>
  </div>
}

pub view NoteForm(own: OwnNote) {
  var draft = Draft.of(own.text)

  <form
    class="card"
    edits={edit @draft}
    key="{own.shift.nest_id} {own.shift.slot} {own.shift.point}"
    on.submit={
      await Server.notes.write(own.shift, form)
      toasts.show("Your note is saved.", kind: :success)
    }
  >
    <hgroup>
      <h3>"How was your watch?"</h3>
      <p>"{wording.shift(own.shift.slot)} at {own.place_name}"</p>
    </hgroup>
    <div>
      <label>"Note for the next watcher" <textarea rows="2" value={edit @draft}></textarea></label>
    </div>
    <div class="row">
      <button>"Save note"</button>
      <small class="muted">"Please don't say where the nest is, or how to get there."</small>
    </div>
  </form>
}
