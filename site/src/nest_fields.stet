// The fields for a nest and for a watch point, which the forms for adding and editing share.
import ../../share/nest { Details, Stage, WatchPoint }
import ../../share/slots
import ../../share/wording
import ./layout { Field }

pub view DetailsFields(saved: Details?) {
  <div class="pair">
    <Field label="Site name" name="details.name" value={saved?.name else ""} required autofocus/>
    <Field label="Species" name="details.species" value={saved?.species else ""} required/>
  </div>
  <small class="muted">
    "Every member sees these, so choose a name that doesn't give the place away."
  </small>
  <div class="pair">
    <Field
      label="First day"
      name="details.first_day"
      type="date"
      value={saved.map(it => "{it.first_day}") else ""}
      required
    />
    <Field
      label="Last day"
      name="details.last_day"
      type="date"
      value={saved.map(it => "{it.last_day}") else ""}
      required
    />
    <HourField
      label="Watched each day from"
      name="details.from_hour"
      value="{saved?.from_hour else 6}"
    />
    <HourField label="Until" name="details.until_hour" value="{saved?.until_hour else 21}"/>
  </div>
}

view HourField(label: Str, ...select) {
  <div>
    <label>
      {label}
      <select ...>
        for slot in 0..=slots.slots_per_day {
          hour = slot * slots.hours_per_slot
          <option value="{hour}">{wording.hour(hour)}</option>
        }
      </select>
    </label>
  </div>
}

pub view PointFields(saved: WatchPoint?) {
  <Field label="Watch point's name" name="point.name" value={saved?.name else ""} required/>
  <div class="caps">
    for stage in Stage.all {
      <Field
        label="{stage.label} cap"
        name="point.caps.{stage.name}"
        type="number"
        value="{saved?.caps.during(stage) else 3}"
        required
      />
    }
  </div>
  <small class="muted">
    "A cap counts both shifts at a handover, so it takes at least 2 for one watcher to relieve another. A cap of 0 closes the watch point."
  </small>
}
