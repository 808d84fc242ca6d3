// What a watcher reads before setting out.
import icons { Icon }
import ../../share/wording
import ../../src/briefings { Briefing }
import ./note_views { Quote }

pub view BriefingCard(briefing: Briefing) {
  <article class="card briefing">
    <h3>{briefing.place_name}</h3>
    <div>
      match briefing.way {
        :open(directions) => {
          <h4>
            <Icon name={icons.map_pin}/>
            "Directions"
            <span class="badge danger">"Confidential"</span>
          </h4>
          <p class="written way">
            if directions.is_blank() {
              "None have been written yet. Please ask the coordinator."
            } else {
              {directions}
            }
          </p>
        }
        :opens_on(day) => {
          <h4><Icon name={icons.lock}/>"Directions"</h4>
          <p class="muted way">
            "They'll be here from {wording.day(day)}, the day before your shift."
          </p>
        }
      }
    </div>
    <div>
      <h4><Icon name={icons.notebook_pen}/>"The last watchers' notes"</h4>
      if briefing.notes_open_on is some(day) {
        <p class="muted">
          "Other watchers' notes open on {wording.day(day)}, the day before your shift."
        </p>
      } else if briefing.notes.is_empty() {
        <p class="muted">"Nobody has left one yet."</p>
      }
      for note in briefing.notes key (note.shift.slot, note.author_id) { <Quote note={note}/> }
    </div>
  </article>
}
