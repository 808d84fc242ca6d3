// The dialogs that add a nest and edit one. An edit goes on to a review, and its form stays
// underneath in case the coordinator goes back.
import router
import widgets/dialog
import ../../share/nest { Details, WatchPoint }
import ../../src/nests { ShownNest }
import ./nest_fields { DetailsFields, PointFields }
import ./review_dialog { Review, ReviewDialog }

pub view NewNestDialog(on.close) {
  <dialog.AlertDialog class="roomy" aria-label="New nest" on.close={on.close()}>
    <form
      on.submit={
        id = await Server.nests.add(form)
        router.push("/nests/{id}")
      }
    >
      <h2>"New nest"</h2>
      <DetailsFields saved={none}/>
      <PointFields saved={none}/>
      <Buttons label="Add nest" on.cancel={on.close()}/>
    </form>
  </dialog.AlertDialog>
}

// `nest` is as it was when the edit began, so the server can tell if it has changed since.
pub view DetailsDialog(nest: ShownNest, on.close) {
  var review: Review? = none

  fn propose(details: Details) {
    @review = Review("Change the watch at {nest.details.name}", nest, :details(details))
  }

  <dialog.AlertDialog class="roomy" aria-label="Details" on.close={on.close()}>
    <form on.submit={propose(form)} data-never-store="">
      <hgroup>
        <h2>"Details of {nest.details.name}"</h2>
        <p>"If the nest has failed, bring its last day forward to cancel the later shifts."</p>
      </hgroup>
      <DetailsFields saved={nest.details}/>
      <Buttons label="Review…" on.cancel={on.close()}/>
    </form>
  </dialog.AlertDialog>
  if @review is some(review) {
    <ReviewDialog review={review} on.close={@review = none} on.confirm={on.close()}/>
  }
}

// A `position` just past the nest's last watch point adds one.
pub view PointDialog(nest: ShownNest, position: Int, on.close) {
  var review: Review? = none
  live saved = nest.points.get(position)

  fn propose(point: WatchPoint) {
    @review = Review("Set the caps for {point.name}", nest, :point(position, point))
  }

  <dialog.AlertDialog class="roomy" aria-label="Caps" on.close={on.close()}>
    <form on.submit={propose(form)} data-never-store="">
      <h2>{@saved?.name else "New watch point"}</h2>
      <PointFields saved={@saved}/>
      <Buttons label="Review…" on.cancel={on.close()}/>
    </form>
  </dialog.AlertDialog>
  if @review is some(review) {
    <ReviewDialog review={review} on.close={@review = none} on.confirm={on.close()}/>
  }
}

view Buttons(label: Str, on.cancel) {
  <footer>
    <button type="button" on.click={on.cancel()}>"Cancel"</button>
    <button class="primary">{label}</button>
  </footer>
}
