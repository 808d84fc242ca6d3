// These tests break each rule in `State.rules` on purpose. The mutations never do, so nothing else
// would notice if a rule were weakened or removed.
import ./nests { alder, hide, march }

fn sample_state() -> State {
  var db = State {}
  db.nests.insert("alder", Nest { details: alder, points: [hide, hide] })
  db
}

// Returns the rule that `user_id` would break by this edit on the morning of 2 March, or "" if
// there's none. Cora is the coordinator.
fn broken_by(user_id: Str, make_edit: fn(edit State)) -> Text {
  before = sample_state()
  role = if user_id == "cora" { Role.coordinator } else { Role.member }
  var after = copy before
  var tx = saved_state.fake_tx(user_id, march(2).start_of_day() + 7h, role.rank)
  make_edit(edit after)
  saved_state.run_rules(before, after, edit tx)
  if tx.broken_rule is some(rule) { "{rule.text()}" } else { "" }
}

test "only the coordinator sets someone else's name" {
  expect broken_by(each("ann", "cora"), db => db.names.put("ann", "Ann")) == ""
  expect broken_by("bo", db => db.names.put("ann", "Ann")).contains("someone else's name")
}

test "only the coordinator changes a nest" {
  added = Nest { details: alder, points: [hide] }
  expect broken_by("cora", db => db.nests.put("birch", added)) == ""
  expect broken_by("ann", db => db.nests.put("birch", added)).contains("changes a nest")
}
