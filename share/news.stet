// What has happened to someone's place. `label` is for the coordinator.
pub table News  | label: Str {
  stood_down    | "Stood down"
  lost_warden   | "Stood down, no warden"
  cancelled     | "Cancelled"
  made_recorder | "Now a recorder"
  confirmed     | "Confirmed"
}

// What its holder is told. A shift that had begun by then has no waiting list to go back to.
pub table headline(news: News, had_begun: Bool) -> Str {
  :stood_down    | false => "You've been stood down to the waiting list"
  :stood_down    | true  => "You've been stood down for the rest of the shift"
  :lost_warden   | false => "You're back on the waiting list until the shift has a warden"
  :lost_warden   | true  => "You've been stood down for the rest of the shift, as it has no warden"
  :cancelled     | false => "Your name has been taken off the shift"
  :cancelled     | true  => "You've been taken off for the rest of the shift"
  :made_recorder | _     => "You're now down as a recorder"
  :confirmed     | _     => "You now have a confirmed place"
}
