// The small marks that several screens use for duties and stages.
import ../../share/duty { Duty }
import ../../share/nest { Stage }

pub view DutyMark(duty: Duty) {
  <span class="duty duty-{duty.name}" role="img" aria-label={duty.label}></span>
}

pub view DutyKey() {
  <ul class="key">
    for duty in Duty.all { <li><DutyMark duty={duty}/>{duty.label}</li> }
    <li><span class="swatch swatch-mine"></span>"Your shift"</li>
    <li><span class="swatch swatch-vacant"></span>"Nobody here yet"</li>
  </ul>
}

pub view StageBadge(stage: Stage) {
  <span class="badge stage stage-{stage.name}">{stage.label}</span>
}
