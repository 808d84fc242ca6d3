// Shows the coordinator who an appeal for cover would reach, before she sends it.
import fields
import extra/data_table
import widgets/dialog
import widgets/toasts
import ../../src/appeals { Recipient }
import ../../src/nests { ShownNest }

pub view AppealDialog(all_nests: [ShownNest], on.close) {
  var choice = ""
  live nest_id: Text? = if @choice.is_empty() { none } else { @choice }
  live preview = Server.appeals.preview(@nest_id)

  <dialog.Dialog class="roomy" aria-label="Appeal" on.close={on.close()}>
    <div class="stack">
      <hgroup>
        <h2>"Ask for cover"</h2>
        <p>
          "Each member gets one mail, with the gaps of the next seven days that they could fill. Nobody is asked about the same gap twice."
        </p>
      </hgroup>
      <label>
        "Cover for"
        <select value={edit @choice}>
          <option value="">"All nests"</option>
          for nest in all_nests { <option value={nest.id}>{nest.details.name}</option> }
        </select>
      </label>
      if @preview is some(recipients) {
        if recipients.is_empty() {
          <p class="empty">"Nobody would be mailed, since there's nothing new to ask of anyone."</p>
        } else {
          <p>"{people(recipients.size)} would be mailed."</p>
          <RecipientTable recipients={recipients}/>
        }
      }
      <div class="row answers">
        <button on.click={on.close()}>"Go back"</button>
        <button
          class="primary end"
          disabled={@preview?.is_empty() != false}
          on.click={
            count = await Server.appeals.send(@nest_id)
            toasts.show("The appeal was mailed to {people(count)}.", kind: :success)
            await on.close()
          }
        >
          "Send appeal"
        </button>
      </div>
    </div>
  </dialog.Dialog>
}

fn people(count: Int) -> Text { count.with_noun("person", "people") }

data Line { id: Text, name: Text, email: Text, gaps: Int }

Line is fields.Fields

view RecipientTable(recipients: [Recipient]) {
  live lines =
    recipients.map(it => Line { id: it.id, name: it.name, email: it.email, gaps: it.gap_count })
  live columns = [
    data_table.column("name", "Member"),
    data_table.column("email", "Email"),
    data_table.column("gaps", "Gaps", width: 80),
  ]
  live table =
    data_table.table(@lines, it => it.id, @columns, default_sort: "name", is_paged: false)

  <data_table.Table table={@table} label="Who would be mailed"/>
}
