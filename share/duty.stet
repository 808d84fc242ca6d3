// What someone does on a shift, from the most needed to the least.
pub table Duty | label: Str | description: Str {
  warden       | "Warden"   | "Guards the nest and deals with anyone who comes near."
  recorder     | "Recorder" | "Keeps the log of feeds, changeovers and disturbance."
  learner      | "Learner"  | "Learns the work alongside an approved warden."
}
