// Shows the coordinator what a change to a nest would do, before she confirms it.
import calls
import fields
import extra/data_table
import widgets/dialog
import widgets/toasts
import ../../share/wording
import ../../src/nests { ShownNest }
import ../../src/revisions { Affected, Impact, Proposal, Revision }

pub data Review { title: Text, proposal: Proposal }

pub fn Review.new(title: Str, nest: ShownNest, revision: Revision) -> Review {
  Review { title, proposal: Proposal { nest_id: nest.id, version: nest.version, revision } }
}

pub view ReviewDialog(review: Review, on.close, on.confirm) {
  live preview = Server.revisions.preview(review.proposal)

  <dialog.AlertDialog class="review" aria-label="Review" on.close={on.close()}>
    <div class="stack">
      <hgroup><h2>{review.title}</h2><p>"Nothing changes until you confirm."</p></hgroup>
      match @preview {
        some(:possible(impact)) => <Decision
          proposal={review.proposal}
          impact={impact}
          on.close={on.close()}
          on.confirm={on.confirm()}
        />
        else => {
          if @preview is some(:refused(reason)) { <p class="alert danger">{reason}</p> }
          <div><button on.click={on.close()}>"Go back"</button></div>
        }
      }
    </div>
  </dialog.AlertDialog>
}

view Decision(proposal: Proposal, impact: Impact, on.close, on.confirm) {
  live decision = calls.deciding_on(impact.fingerprint)
  live gained = impact.affected.count(it => it.news == :confirmed)
  live lost = impact.affected.size - @gained

  <dl class="figures">
    <div><dt>"Places lost"</dt><dd class.danger={@lost > 0}>{@lost}</dd></div>
    <div><dt>"Places confirmed"</dt><dd>{@gained}</dd></div>
    <div>
      <dt>"Unguarded hours to come"</dt>
      <dd>{change(impact.unguarded_before, impact.unguarded_after)}</dd>
    </div>
  </dl>
  <p class="row caps">
    for i, cap in impact.caps key i {
      <span class="badge">"{cap.point_name}: cap {change(cap.before, cap.after)}"</span>
    }
  </p>
  if impact.affected.is_empty() {
    <p>"Nobody's place would change."</p>
  } else {
    <AffectedTable affected={impact.affected}/>
    <small class="muted">
      "Learners are stood down first, then recorders, then wardens, latest to ask first, but the most senior person on each shift goes after all of those. During a handover, the shift that's ending goes before any other. Those stood down go to the head of the waiting list, unless their shift has begun. Everyone here will be told."
    </small>
  }
  <div class="row answers">
    <button on.click={on.close()}>"Go back"</button>
    <button
      class="primary end"
      on.click={
        await Server.revisions.confirm(proposal, @decision.seen)
        toasts.show("The roster has been updated.", kind: :success)
        await on.confirm()
      }
    >
      "Confirm"
    </button>
  </div>
}

fn change(before: Int, after: Int) -> Text {
  if before == after {
    after.with_commas()
  } else {
    "{before.with_commas()} → {after.with_commas()}"
  }
}

data Line {
  ticket: Text,
  name: Text,
  duty: Text,
  shift: Text,
  point: Text,
  outcome: Text,
  is_gain: Bool,
}

Line is fields.Fields

view AffectedTable(affected: [Affected]) {
  live lines = affected.map(it => Line {
    ticket: it.ticket,
    name: it.name,
    duty: it.duty.label,
    shift: wording.shift(it.slot),
    point: it.point_name,
    outcome: it.news.label,
    is_gain: it.news == :confirmed,
  })

  live columns = [
    data_table.column("name", "Member"),
    data_table.column("duty", "Duty", width: 100),
    data_table.column("shift", "Shift", sortable: false, width: 205),
    data_table.column("point", "Watch point"),
    data_table.column("outcome", "Would be", width: 195),
  ]
  live table =
    data_table.table(@lines.sorted_by(it => it.is_gain), it => it.ticket, @columns, is_paged: false)

  <data_table.Table table={@table} label="Who would be affected">
    view cell(line, field) {
      if field == "outcome" {
        <span class="status" class.success={line.is_gain} class.danger={not line.is_gain}>
          {line.outcome}
        </span>
      } else {
        "{@table.cell_text(line, field)}"
      }
    }
  </data_table.Table>
}
