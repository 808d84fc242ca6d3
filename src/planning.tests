// Plays random histories against the real server. `State.rules` turns any broken rule into a 500,
// so these look for a way of reaching one, and for a promise that the server then doesn't keep.
import server/scenarios { TestClient, wait }
import ../share/duty { Duty }
import ./main { play }
import ./nests { march }
import ./people { invited }
import ./revisions { revise }
import ./shifts { Club, leave, new_club }

type Who = Int where 0 <= it <= 4
type Which = Int where 0 <= it <= 2

type Step =
  | ask(Who, Which, Duty)
  | ask_as_crowd(Which, Duty)
  | withdraw(Who, Which)
  | approve(Who, Bool)
  | next_stage
  | previous_stage
  | two_hours_pass

// Asks for a place, and expects just what the shift's sheet had offered.
fn ask(client: TestClient, shift: Shift, duty: Duty) {
  asking = Server.shifts.ask(shift, duty, true)
  offer = match client.send(Server.shifts.sheet(shift)).options {
    :choose(choices) => copy choices[Int(duty)].offer
    else => :refused("")
  }

  match offer {
    :place => expect client.send(asking)
    :waiting_list(_) => expect not client.send(asking)
    :refused(_) => expect client.send(asking) fails e and e.kind is :invalid
  }
}

fn take_step(club: Club, everyone: [(TestClient, Text)], shifts_used: [Shift], step: Step) {
  match step {
    :ask(who, which, duty) => ask(everyone[who].0, shifts_used[which], duty)
    :ask_as_crowd(which, duty) => for (client, _) in everyone[2..] {
      ask(client, shifts_used[which], duty)
    }
    :withdraw(who, which) => {
      (client, shift) = (everyone[who].0, shifts_used[which])
      if client.send(Server.shifts.sheet(shift)).options is :withdraw(_) { leave(client, shift) }
    }
    :approve(who, is_approved) =>
      club.coordinator.send(Server.people.set_warden(everyone[who].1, is_approved))
    :next_stage => _ = revise(club, :next_stage(march(1))) catch e { expect e.kind is :invalid }
    :previous_stage => _ = revise(club, :previous_stage) catch e { expect e.kind is :invalid }
    :two_hours_pass => wait(2h)
  }
}

test "no history breaks a rule, or gives anyone other than they were offered" (steps: [Step; 24])
    with scenarios {
  set_time_limit(5m)
  play(() => {
    club = new_club()
    everyone = ["ann", "bo", "cy", "di", "ed"].map(name => invited(name))
    for (_, id) in everyone[..3] { club.coordinator.send(Server.people.set_warden(id, true)) }
    wait(17h)
    shifts_used = [6, 9, 12].map(hour => club.shift(2, hour))
    for step in steps { take_step(club, everyone, shifts_used, step) }
  })
}
