// The changes that others have made to a member's places.
import ../../share/news { headline }
import ../../share/slots
import ../../share/wording
import ../../src/notices { Change }

pub view NewChanges(unread: [Change]) {
  if unread.first() is some(newest) {
    <div class="card news" id="new-changes">
      <header class="row">
        <h2>"{unread.size.with_noun("change", "changes")} to your shifts"</h2>
        <button class="end" on.click={await Server.notices.mark_read(newest.id)}>
          "Mark as read"
        </button>
      </header>
      <ChangeList changes={unread}/>
    </div>
  }
}

pub view EarlierChanges(earlier: [Change]) {
  if not earlier.is_empty() {
    <details>
      <summary>"Earlier changes"</summary>
      <ChangeList changes={earlier}/>
    </details>
  }
}

view ChangeList(changes: [Change]) {
  <ul class="list">
    for change in changes {
      <li>
        <div>
          <strong class={if change.news is :confirmed { "success" } else { "danger" }}>
            {headline(change.news, slots.has_begun(change.slot, change.at))}
          </strong>
          <p>"{wording.shift(change.slot)} at {change.place_name}. {change.cause}"</p>
          <small>"Changed on {wording.minute(change.at)}"</small>
        </div>
      </li>
    }
  </ul>
}
