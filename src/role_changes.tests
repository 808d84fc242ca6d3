// Changing the role of a place, without giving it up.
import calls { Seen }
import tasks
import test_tabs { BrowserTab, css }
import server/scenarios { TestClient, becomes_true, checkpoint, kill, move_clock, start, wait }
import ../share/duty { Duty }
import ../share/nest { Caps, WatchPoint }
import ../share/shift { Shift }
import ./briefings
import ./directions
import ./helpers {
  Club, book, hours_unguarded, leave, mail_counts, march, member, news_for, own_entry, period_of,
  preview_of, revise, two_day_club, wait_until, wanted_of, write_directions,
}
import ./main { play }
import ./my_shifts
import ./people
import ./shifts

// Wen and Wil are approved wardens. The shift is Tuesday's at noon, and Monday is the 1st.
data Scene {
  club: Club,
  shift: Shift,
  wen: TestClient,
  wil: TestClient,
  ann: TestClient,
  bo: TestClient,
}

// The cap is 2 now, and 1 on eggs.
fn set_scene() -> Scene {
  caps = Caps { courtship: 2, eggs: 1, chicks: 3, fledged: 0 }
  club = two_day_club(WatchPoint { name: "Hide", caps })
  Scene {
    shift: club.shift(2, 12),
    wen: club.warden("wen"),
    wil: club.warden("wil"),
    ann: member("ann"),
    bo: member("bo"),
    club,
  }
}

// Gives "confirmed" or "waiting", or else the reason for refusing.
fn change(client: TestClient, shift: Shift, duty: Duty) -> Text {
  is_confirmed = client.send(Server.shifts.change_role(shift, duty)) catch e { return e.message }
  if is_confirmed { "confirmed" } else { "waiting" }
}

// Who is on a shift as what, with its waiting list in order and in brackets.
fn roles(club: Club, shift: Shift) -> Text {
  club.coordinator.send(Server.shifts.sheet(shift)).entries
    .map(it => if it.is_confirmed {
      "{it.name} {it.duty.name}"
    } else {
      "({it.name} {it.duty.name})"
    })
    .join(", ")
}

fn dropouts(club: Club) -> List<Text> {
  club.coordinator.send(Server.directions.current(club.nest_id)).dropouts.map(it => it.name)
}

const has_begun = "This shift has already begun, so your role can't be changed."
const not_down = "Your name isn't down for this shift."

const no_warden =
  "You'd lose your place, as a learner needs someone else confirmed as warden on this shift."

test "a recorder on a full shift becomes its warden, and nobody moves or is told" with scenarios {
  play(() => {
    Scene { club, shift, wen, ann, bo, .. } = set_scene()
    for client in [copy wen, copy ann, copy bo] { book(client, shift) }
    since = checkpoint()
    expect change(wen, shift, :warden) == "confirmed"
    if each(false, true) {
      kill()
      start([])
    }

    if each(false, true) { expect change(wen, shift, :warden) == "confirmed" }
    expect roles(club, shift) == "wen warden, ann recorder, (bo recorder)"
    expect period_of(club, shift).cover == :warden
    expect ann.send(Server.my_shifts.list())[0].companions.map(it => "{it.name} {it.duty.name}")
      == ["wen warden"]
    expect [wen, ann, bo].all(it => news_for(it).is_empty())
    expect mail_counts(since, ["admin", "wen", "ann", "bo"]) == [0, 0, 0, 0]
  })
}

test "a lone warden who becomes a recorder hasn't withdrawn, and opens no gap" with scenarios {
  play(() => {
    Scene { club, shift, wen, wil, ann, bo } = set_scene()
    write_directions(club, "Past the mill")
    book(wen, shift, :warden)
    since = checkpoint()
    expect hours_unguarded(club) == 9
    expect change(wen, shift, :recorder) == "confirmed"
    expect period_of(club, shift).cover == :no_warden and hours_unguarded(club) == 9
    expect mail_counts(since, ["admin", "wen"]) == [0, 0] and news_for(wen).is_empty()
    expect [wen, wil, ann, bo, club.coordinator].all(
      it => wanted_of(it) == ["1 12:00 Alder", "1 15:00 Alder", "2 15:00 Alder"]
    )
    expect wen.send(Server.briefings.mine())[0].way == :open("Past the mill")
    expect dropouts(club).is_empty()
  })
}

test "those who are waiting keep their turns, and are confirmed in their new roles" with scenarios {
  play(() => {
    Scene { club, shift, wen, wil, ann, bo } = set_scene()
    for client in [copy ann, copy bo, copy wen, copy wil] { book(client, shift) }
    expect change(wil, shift, :warden) == "waiting"
    expect roles(club, shift) == "ann recorder, bo recorder, (wen recorder), (wil warden)"
    expect change(wen, shift, :warden) == "waiting"
    expect roles(club, shift) == "ann recorder, bo recorder, (wen warden), (wil warden)"
    leave(ann, shift)
    expect roles(club, shift) == "wen warden, bo recorder, (wil warden)"
  })
}

test "someone is stood down by their new role" with scenarios {
  play(() => {
    Scene { club, shift, wen, ann, .. } = set_scene()
    for client in [copy ann, copy wen] { book(client, shift) }
    expect preview_of(club, :next_stage(march(1))) == ["wen stood_down"]
    expect change(wen, shift, :warden) == "confirmed"
    expect preview_of(club, :next_stage(march(1))) == ["ann stood_down"]
  })
}

test "and as having asked when they first did" with scenarios {
  play(() => {
    Scene { club, shift, wen, ann, .. } = set_scene()
    for client in [copy wen, copy ann] { book(client, shift) }
    for duty in [Duty.warden, :recorder] { expect change(wen, shift, duty) == "confirmed" }
    expect preview_of(club, :next_stage(march(1))) == ["ann stood_down"]
  })
}

test "a learner becomes a recorder, and can go back while their warden is there" with scenarios {
  play(() => {
    Scene { club, shift, wen, ann, .. } = set_scene()
    book(wen, shift, :warden)
    book(ann, shift, :learner)
    for duty in [Duty.recorder, :learner] {
      expect change(ann, shift, duty) == "confirmed"
      expect roles(club, shift) == "wen warden, ann {duty.name}"
    }
  })
}

test "a change is to one place, and only until its shift begins" with scenarios {
  play(() => {
    Scene { club, wen, ann, .. } = set_scene()
    (first, second) = (club.shift(1, 12), club.shift(1, 15))
    for shift in [first, second] { book(wen, shift) }
    wait_until(1, 11h + 59m)
    expect change(wen, first, :warden) == "confirmed"
    expect roles(club, first) == "wen warden" and roles(club, second) == "wen recorder"

    wait_until(1, 12h)
    expect change(wen, first, :recorder) == has_begun
    expect change(wen, second, :warden) == "confirmed"
    expect roles(club, first) == "wen warden" and roles(club, second) == "wen warden"
  })
}

test "nor can a role be changed on a lapsed wait, a place that was left or a shift that has ended"
    with scenarios {
  play(() => {
    Scene { club, shift, wen, ann, bo, .. } = set_scene()
    for client in [copy wen, copy ann, copy bo] { book(client, shift) }
    wait_until(2, 13h)
    leave(ann, shift)
    wait_until(2, each(14h, 16h))
    expect [ann, bo].all(it => change(it, shift, :learner) == has_begun)
    expect change(wen, shift, :warden) == has_begun
    expect roles(club, shift) == "wen recorder, (bo recorder)"
  })
}

test "nobody changes someone else's role, or gets back a place that they were taken off"
    with scenarios {
  play(() => {
    Scene { club, shift, wen, bo, .. } = set_scene()
    book(wen, shift)
    expect [bo, club.coordinator].all(it => change(it, shift, :warden) == not_down)
    expect roles(club, shift) == "wen recorder"
    club.take_off(wen, shift)
    expect change(wen, shift, :warden) == not_down and roles(club, shift) == ""
  })
}

test "only an approved warden can change to warden, even on the waiting list" with scenarios {
  play(() => {
    Scene { club, shift, wen, ann, bo, .. } = set_scene()
    for client in [copy wen, copy ann, copy bo] { book(client, shift) }
    expect [ann, bo].all(it => change(it, shift, :warden).contains("hasn't approved you"))
    expect roles(club, shift) == "wen recorder, ann recorder, (bo recorder)"
  })
}

test "a change is refused if it would cost the place, where a clock set back has broken the cap"
    with scenarios {
  play(() => {
    Scene { club, wen, wil, .. } = set_scene()
    (first, second) = (club.shift(1, 12), club.shift(1, 15))
    _ = revise(club, :next_stage(march(1)))
    book(wen, first, :warden)
    wait_until(1, 15h + 20m)
    book(wil, second, :warden)
    move_clock(-1h)
    expect change(wil, second, :recorder).contains("without costing you your place")
    expect roles(club, first) == "wen warden" and roles(club, second) == "wil warden"
  })
}

// ## Learners

test "nobody confirmed becomes a learner without another confirmed warden" with scenarios {
  play(() => {
    Scene { club, shift, wen, wil, ann, .. } = set_scene()
    duty = each(Duty.warden, :recorder)
    book(wen, shift, duty)
    book(ann, shift)
    book(wil, shift, :warden)
    expect change(wen, shift, :learner) == no_warden
    expect roles(club, shift) == "wen {duty.name}, ann recorder, (wil warden)"
    leave(ann, shift)
    expect change(wen, shift, :learner) == "confirmed"
    expect change(wil, shift, :learner) == no_warden
  })
}

test "the only warden keeps his place as a recorder, and his learner heads the list and is told"
    with scenarios {
  play(() => {
    Scene { club, shift, wen, wil, ann, bo } = set_scene()
    book(wen, shift, :warden)
    book(ann, shift, :learner)
    for client in [copy bo, copy wil] { book(client, shift) }
    since = checkpoint()
    expect change(wen, shift, :recorder) == "confirmed"
    expect roles(club, shift) == "wen recorder, bo recorder, (ann learner), (wil recorder)"
    expect news_for(ann) == ["lost_warden: wen changed role to recorder."]
    expect news_for(bo) == ["confirmed: wen changed role to recorder."]
    expect news_for(wen).is_empty() and dropouts(club) == ["ann"]
    expect mail_counts(since, ["admin", "wen", "wil", "ann", "bo"]) == [0, 0, 0, 1, 1]
  })
}

test "a new warden brings in the learner who was waiting for one" with scenarios {
  play(() => {
    Scene { club, shift, wen, ann, .. } = set_scene()
    book(ann, shift, :learner)
    book(wen, shift, each(Duty.recorder, :learner))
    expect change(wen, shift, :warden) == "confirmed"
    expect roles(club, shift) == "wen warden, ann learner"
    expect news_for(ann) == ["confirmed: wen changed role to warden."] and news_for(wen).is_empty()
  })
}

test "a learner who was only waiting for a warden is confirmed as a recorder, with no notice"
    with scenarios {
  play(() => {
    Scene { club, shift, ann, bo, .. } = set_scene()
    book(ann, shift, :learner)
    expect wanted_of(bo).has("2 12:00 Alder")
    since = checkpoint()
    expect change(ann, shift, :recorder) == "confirmed"
    expect roles(club, shift) == "ann recorder" and not wanted_of(bo).has("2 12:00 Alder")
    expect news_for(ann).is_empty() and mail_counts(since, ["ann"]) == [0]
  })
}

test "someone waiting who becomes a learner keeps their number, and waits for a warden"
    with scenarios {
  play(() => {
    Scene { club, shift, wen, wil, ann, bo } = set_scene()
    for client in [copy wen, copy wil, copy ann, copy bo] { book(client, shift) }
    expect change(ann, shift, :learner) == "waiting"
    expect roles(club, shift) == "wen recorder, wil recorder, (ann learner), (bo recorder)"
    leave(wil, shift)
    expect roles(club, shift) == "wen recorder, bo recorder, (ann learner)"
  })
}

test "a coordinator is still told when she ends her own approval" with scenarios {
  play(() => {
    Scene { club, shift, .. } = set_scene()
    cora = club.coordinator
    id = (cora.send(Server.people.list()).first_where(it => not it.may_change) else never).id
    cora.send(Server.people.set_warden(id, true))
    book(cora, shift, :warden)
    cora.send(Server.people.set_warden(id, false))
    expect news_for(cora) == ["made_recorder: Coordinator is no longer a warden."]
  })
}

// ## At the same moment

test "of two wardens who become learners together, just one does" with scenarios {
  play(() => {
    Scene { club, shift, wen, wil, .. } = set_scene()
    wardens = [wen, wil]
    for client in wardens { book(client, shift, :warden) }
    simulate(only: [], () => {
      answers = tasks.map_index(2, i => change(wardens[i], shift, :learner))
      if answers[0] == "confirmed" {
        expect answers[1] == no_warden and roles(club, shift) == "wil warden, wen learner"
      } else {
        expect answers == [no_warden, "confirmed"]
        expect roles(club, shift) == "wen warden, wil learner"
      }
    })
  })
}

test "a change that arrives as the coordinator takes the name off never puts it back"
    with scenarios {
  play(() => {
    Scene { club, shift, wen, .. } = set_scene()
    book(wen, shift)
    taking_off = Server.shifts.withdraw(Seen.of(own_entry(wen, shift)))
    simulate(only: [], () => {
      replies = tasks.map_index(2, i => if i == 0 {
        wen.post_call(Server.shifts.change_role(shift, :warden))
      } else {
        club.coordinator.post_call(taking_off)
      })

      if replies[0].status() == 200 {
        expect replies[1].contains("changed_elsewhere") and roles(club, shift) == "wen warden"
      } else {
        expect replies[0].contains(not_down) and replies[1].status() == 200
        expect roles(club, shift) == ""
      }
    })
  })
}

test "a change that's sent again after a crash tells the learner once" with scenarios {
  play(() => {
    Scene { club, shift, wen, ann, .. } = set_scene()
    book(wen, shift, :warden)
    book(ann, shift, :learner)
    _ = simulate(() => wen.post_call(Server.shifts.change_role(shift, :recorder)))
    expect change(wen, shift, :recorder) == "confirmed"
    expect roles(club, shift) == "wen recorder, (ann learner)" and news_for(ann).size == 1
  })
}

// ## On the page

const monday_noon = "Mon 1 Mar, 12:00–15:15"
const tuesday_noon = "Tue 2 Mar, 12:00–15:15"

fn open_roles(client: TestClient) -> BrowserTab {
  tab = client.open_tab("/")
  tab.click("Change role on {tuesday_noon}")
  tab
}

test "a member changes role from My shifts, and their companion sees it" with scenarios, test_tabs {
  play(() => {
    Scene { shift, wen, ann, bo, .. } = set_scene()
    for client in [copy wen, copy ann, copy bo] { book(client, shift) }
    (anns, wens) = (ann.open_tab("/"), open_roles(wen))
    expect wens.is_visible("You keep your place.") and wens.is_visible(no_warden)
    expect wens.count(css("#roles button")) == 1
    wens.click("Change to warden")
    expect wens.is_visible("You're confirmed as warden on {tuesday_noon}.")
    expect wens.count(css("dialog")) == 0
    expect wens.texts(css("#confirmed small")) == ["Warden, with ann (recorder)"]
    expect becomes_true(
      5s,
      () => anns.texts(css("#confirmed small")) == ["Recorder, with wen (warden)"],
    )
  })
}

test "a member changes role from the roster" with scenarios, test_tabs {
  play(() => {
    Scene { shift, wen, .. } = set_scene()
    book(wen, shift, :warden)
    tab = wen.open_tab("/roster")
    tab.click(tuesday_noon)
    tab.click("Change to recorder")
    expect tab.count(css(".mine .duty-recorder")) == 1 and tab.count(css(".mine .duty")) == 1
  })
}

test "someone waiting is told what a learner waits for, and keeps their number"
    with scenarios, test_tabs {
  play(() => {
    Scene { shift, wen, wil, ann, bo, .. } = set_scene()
    for client in [copy wen, copy wil, copy ann, copy bo] { book(client, shift) }
    tab = open_roles(ann)
    expect tab.is_visible("You keep your turn.")
    expect tab.is_visible("The coordinator hasn't approved you as a warden.")
    expect tab.is_visible("You'd be passed over until this shift has a warden.")
    tab.click("Change to learner")
    expect tab.is_visible("You're waiting as learner on {tuesday_noon}.")
    expect tab.texts(css("#waiting small")) == ["Learner, number 1 on the list"]
  })
}

test "the only warden is asked before he leaves a learner without one" with scenarios, test_tabs {
  play(() => {
    Scene { club, shift, wen, ann, .. } = set_scene()
    book(wen, shift, :warden)
    book(ann, shift, :learner)
    tab = open_roles(wen)
    tab.click("Change to recorder")
    tab.click("Stay as warden")
    expect roles(club, shift) == "wen warden, ann learner"
    wait(1s)
    tab.click("Change to recorder")
    tab.click("Go ahead")
    expect roles(club, shift) == "wen recorder, (ann learner)"
  })
}

test "a change is no longer offered once the shift begins" with scenarios, test_tabs {
  play(() => {
    Scene { club, wen, .. } = set_scene()
    for hour in [12, 15] { book(wen, club.shift(1, hour)) }
    wait_until(1, 11h + 59m)
    expect wen.open_tab("/").is_visible("Change role on {monday_noon}")
    wait_until(1, 12h)
    tab = wen.open_tab("/")
    expect not tab.is_visible("Change role on {monday_noon}")
    expect tab.is_visible("Change role on Mon 1 Mar, 15:00–18:15")
    tab.visit("/roster")
    tab.click(monday_noon)
    expect tab.is_visible("Withdraw") and tab.count(css("#roles")) == 0
  })
}

test "someone whose change arrives just after they're taken off is told why it failed"
    with scenarios, test_tabs {
  play(() => {
    Scene { club, shift, wen, .. } = set_scene()
    book(wen, shift)
    tab = open_roles(wen)
    tab.set_network(:late_request(5s))
    tab.click("Change to warden")
    tab.set_network(:ok)
    club.take_off(wen, shift)
    expect becomes_true(15s, () => tab.is_visible(not_down))
    wait(30s)  // Every late copy of the request has arrived by then.
    expect roles(club, shift) == "" and tab.count(css("#confirmed li")) == 0
  })
}
