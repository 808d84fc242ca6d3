// A nest's progress, and where the coordinator records its next stage.
import time { Date }
import ../../share/nest { SeasonDay, Stage }
import ../../share/wording
import ../../src/nests { ShownNest }
import ./layout { Field }
import ./review_dialog { Review, ReviewDialog }

pub view Stages(nest: ShownNest, today: Date) {
  var review: Review? = none

  fn record(next: Stage, day: SeasonDay) {
    title: Text = "Record {next.event} at {nest.details.name} on {wording.day(day)}"
    @review = Review(title, nest, :next_stage(day))
  }

  <section>
    <h2>"Breeding stage"</h2>
    <ol class="steps">
      for stage in Stage.all { <Step nest={nest} stage={stage}/> }
    </ol>
    <div class="actions">
      if nest.breeding.next_stage() is some(next) {
        <form class="actions" key={next} on.submit={record(next, form)}>
          <Field
            label="Date of {next.event}"
            name="day"
            type="date"
            value="{today}"
            max="{today}"
            required
          />
          <button class="primary">"Record {next.event}…"</button>
        </form>
      }
      if nest.breeding.stage() is not :courtship {
        label: Text = "Take back {nest.breeding.stage().event}"
        <button class="ghost" on.click={@review = Review(label, nest, :previous_stage)}>
          "{label}…"
        </button>
      }
    </div>
  </section>
  if @review is some(review) {
    <ReviewDialog review={review} on.close={@review = none} on.confirm={@review = none}/>
  }
}

view Step(nest: ShownNest, stage: Stage) {
  live current = nest.breeding.stage()

  <li
    class="stage-{stage.name}"
    class.reached={Int(stage) <= Int(@current)}
    aria-current={if stage == @current { "step" }}
  >
    <strong>{stage.label}</strong>
    <small>
      if stage is :courtship {
        "Watched from {wording.day(nest.details.first_day)}"
      } else if nest.breeding.days.get(Int(stage) - 1) is some(day) {
        "From {wording.day(day)}"
      } else {
        "Not yet"
      }
    </small>
  </li>
}
