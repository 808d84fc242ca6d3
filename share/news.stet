// What has happened to someone's place. `headline` is for them, and `label` for the coordinator.
pub table News  | label: Str              | headline: Str {
  stood_down    | "Stood down"            | "You've been stood down to the waiting list"
  lost_warden   | "Stood down, no warden" | "You're back on the waiting list until the shift has a warden"
  cancelled     | "Cancelled"             | "Your name has been taken off the shift"
  made_recorder | "Now a recorder"        | "You're now down as a recorder"
  confirmed     | "Confirmed"             | "You now have a confirmed place"
}
