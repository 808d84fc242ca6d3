import tasks
import test_tabs { css }
import server/scenarios { TestClient, anonymous, checkpoint, kill, start, wait }
import ./account
import ./helpers {
  book, id_of, invited, leave, mail_counts, mailed_code, march, new_club, signed_in, wait_until,
}
import ./main { play }
import ./people
import ./reset
import ./roles { Role }
import ./roster
import ./sample
import ./shifts

test "a coordinator invites another, demotes them, and disables them" with scenarios, test_tabs {
  play(() => {
    (office, since) = (signed_in("admin").open_tab("/account"), checkpoint())
    office.click("Members")
    office.click("Invite someone")
    office.type("Their name", "ann")
    office.type("Their email", "ann@example.com")
    office.type("Their role", "coordinator")
    office.click("Invite")
    anonymous().send(Server.reset.set_password(mailed_code("ann", since), "a-password"))

    ann = signed_in("ann")
    expect ann.send(Server.people.list()).size == 2
    office.click("Change ann")
    office.click("Make ordinary member")
    expect ann.send(Server.people.list()) fails e and e.kind is :forbidden
    office.click("Change ann")
    office.click("Disable account")
    office.click("Go ahead")
    expect ann.send(Server.people.list()) fails e and e.kind is :signed_out
  })
}

test "a member can't invite or disable anyone" with scenarios {
  play(() => {
    ((ann, _), _) = (invited("ann"), invited("bo"))
    inviting = Server.people.invite("cy", "cy@example.com", :member)
    expect ann.send(inviting) fails e and e.kind is :forbidden
    for person in signed_in("admin").send(Server.people.list()) {
      expect ann.send(Server.people.set_disabled(person.id, true)) fails e and e.kind is :forbidden
    }
  })
}

test "a coordinator can disable another, even the first, but not themselves" with scenarios {
  play(() => {
    ((ann, ann_id), first) = (invited("ann", :coordinator), signed_in("admin"))
    _ = ann.send(Server.people.set_disabled(id_of(ann, "admin"), true))
    expect first.send(Server.people.list()) fails e and e.kind is :signed_out
    expect ann.send(Server.people.set_disabled(ann_id, true)) fails e and e.kind is :forbidden
  })
}

test "only the coordinator approves a warden, and she sees each member's confirmed shifts"
    with scenarios, test_tabs {
  play(() => {
    (club, (ann, id)) = (new_club(), invited("ann"))
    expect ann.send(Server.people.set_warden(id, true)) fails e and e.kind is :forbidden
    for day in 1..=3 { book(ann, club.shift(day, 12)) }
    book(ann, club.shift(4, 12), :learner)
    wait(7h)

    tab = club.coordinator.open_tab("/people")
    tab.click("Change ann")
    tab.click("Approve as warden")
    expect tab.texts(css("td[data-label]"))[..6]
      == ["ann", "ann@example.com", "Approved warden", "Active", "1", "2"]
    expect ann.send(Server.shifts.ask(club.shift(5, 6), :warden, false))
  })
}

test "a shift that someone left counts as done if they kept all three of its hours" with scenarios {
  play(() => {
    (club, (ann, id)) = (new_club(), invited("ann"))
    book(ann, club.shift(1, 12))
    (time, done) = each((14h + 59m, 0), (15h + 5m, 1))
    wait_until(1, time)
    leave(ann, club.shift(1, 12))
    listed = club.coordinator.send(Server.people.list()).filter(it => it.id == id)
    expect listed.map(it => (it.past_shifts, it.coming_shifts)) == [(done, 0)]
  })
}

// ## Invitations from someone who is no longer a coordinator

// Returns the code in their link.
fn send_invitation(sender: TestClient, name: Str, role: Role = :member) -> Text {
  since = checkpoint()
  sender.send(Server.people.invite(name, "{name}@example.com", role))
  mailed_code(name, since)
}

fn is_accepted(code: Str) -> Bool {
  anonymous().send(Server.reset.set_password(code, "a-password")) catch e {
    expect e.kind is :invalid
    return false
  }

  true
}

fn everyone(staff: TestClient) -> List<Text> {
  staff.send(Server.people.list()).map(it => copy it.name).sorted()
}

test "a coordinator's open invitations are withdrawn when she's disabled or demoted"
    with scenarios, test_tabs {
  set_time_limit(3m)
  play(() => {
    (first, (ann, ann_id)) = (signed_in("admin"), invited("ann"))
    _ = first.send(Server.people.set_role(ann_id, :coordinator))
    ended = [send_invitation(ann, "eve", :coordinator), send_invitation(ann, "fay")]
    expect is_accepted(send_invitation(ann, "gus"))
    _ = send_invitation(ann, "hal")
    hals = send_invitation(first, "hal")
    (is_disabled, has_restarted) = each((true, false), (false, false), (true, true))
    if has_restarted {
      kill()
      start([])
    }

    office = first.open_tab("/people")
    office.click("Change ann")
    office.click(if is_disabled { "Disable account" } else { "Make ordinary member" })
    if is_disabled { office.click("Go ahead") }
    expect everyone(first) == ["Coordinator", "ann", "gus", "hal"]
    expect office.is_visible("2 invitations that ann sent were withdrawn.")
    expect not office.is_visible("eve") and not office.is_visible("fay")

    office.click("Change ann")
    office.click(if is_disabled { "Enable account" } else { "Make coordinator" })
    if not is_disabled { office.click("Go ahead") }
    office.close()
    expect everyone(signed_in("ann")) == ["Coordinator", "ann", "gus", "hal"]
    expect not ended.any(code => is_accepted(code))

    wait(11m)  // A new link can be asked for every ten minutes.
    since = checkpoint()
    for name in ["eve", "fay"] {
      anonymous().send(Server.reset.send_link("{name}@example.com"))
    }

    expect mail_counts(since, ["eve", "fay"]) == [0, 0]
    expect is_accepted(hals)
    for name in ["gus", "hal"] {
      expect signed_in(name).send(Server.account.my_name()) == name
    }
  })
}

test "promoting someone who is only invited doesn't make you their invitation's sender"
    with scenarios {
  play(() => {
    (first, (ann, ann_id)) = (signed_in("admin"), invited("ann"))
    _ = first.send(Server.people.set_role(ann_id, :coordinator))
    code = send_invitation(first, "fay")
    _ = ann.send(Server.people.set_role(id_of(ann, "fay"), :coordinator))
    expect first.send(Server.people.set_disabled(ann_id, true)) == 0
    expect is_accepted(code) and signed_in("fay").send(Server.account.is_coordinator())
  })
}

type Sender = Int where 0 <= it <= 1
type Guest = Int where 0 <= it <= 2
type Event = invites | accepts | is_withdrawn | is_disabled | is_demoted

// Ann and Bo are coordinators, and each is restored as soon as she has been disabled or demoted.
test "whatever has happened, a link works just if its last sender has served ever since" (
  events: [(Event, Sender, Guest, Role); 12],
) with scenarios {
  set_time_limit(5m)
  play(() => {
    (first, names) = (signed_in("admin"), ["ann", "bo"])
    ids = names.map(name => invited(name, :coordinator).1)
    var open = Map<Text, Int>(), codes = Map<Text, Text>(), joined = Set<Text>()
    for (event, sender, guest, role) in events {
      name: Text = "guest{guest}"
      match event {
        :invites if not joined.has(name) => {
          codes[name] = send_invitation(signed_in(names[sender]), name, role)
          open[name] = sender
        }
        :accepts if codes.has(name) => {
          expect is_accepted(codes[name]) == open.has(name)
          if open.swap_remove(name) is not none { _ = joined.add(name) }
        }
        :is_withdrawn if open.has(name) => {
          first.send(Server.people.withdraw(id_of(first, name)))
          _ = open.swap_remove(name)
        }
        :is_disabled => for is_disabled in [true, false] {
          _ = first.send(Server.people.set_disabled(ids[sender], is_disabled))
        }
        :is_demoted => for new_role in [Role.member, :coordinator] {
          _ = first.send(Server.people.set_role(ids[sender], new_role))
        }
        else => {}
      }

      if event is :is_disabled | :is_demoted {
        open.retain((_, its_sender) => its_sender != sender)
      }

      expect everyone(first).filter(it => it.starts_with("guest"))
        == (open.keys() + joined.keys()).sorted()
    }

    for name, code in codes { expect is_accepted(code) == open.has(name) }
  })
}

test "the sample's members stay, unless she sent them an invitation, and then their places go"
    with scenarios {
  set_time_limit(5m)
  play(() => {
    (first, (ann, ann_id)) = (signed_in("admin"), invited("ann", :coordinator))
    ann.send(Server.sample.load())
    invented = first.send(Server.people.list()).filter(it => it.is_invited)
    mailed = invented[..each(0, 12)]
    for person in mailed {
      ann.send(Server.people.invite(person.name, person.email, :member))
    }

    ending = each(Server.people.set_disabled(ann_id, true), Server.people.set_role(ann_id, :member))
    expect first.send(ending) == mailed.size
    expect first.send(Server.people.list()).filter(it => it.is_invited).map(it => it.id)
      == invented[mailed.size..].map(it => it.id)
    week = first.send(Server.roster.week(none, 0, march(8))) else never
    names =
      week.days.flat_map(day => day.cells.flat_map(cell => cell.confirmed.map(it => copy it.name)))
    expect not names.is_empty() and not names.has("A former member")
  })
}

test "an invitation that's sent or accepted just as its sender is disabled doesn't outlast her"
    with scenarios {
  play(() => {
    (first, (ann, ann_id)) = (signed_in("admin"), invited("ann", :coordinator))
    code = send_invitation(ann, "eve", :coordinator)
    simulate(only: [], () => {
      replies = tasks.map_index(3, i => match i {
        0 => anonymous().post_call(Server.reset.set_password(code, "a-password"))
        1 => ann.post_call(Server.people.invite("fay", "fay@example.com", :member))
        else => first.post_call(Server.people.set_disabled(ann_id, true))
      })

      (has_joined, was_sent) = (replies[0].status() == 200, replies[1].status() == 200)
      expect replies.all(it => it.status() < 500)
      expect replies[2].body == "{[not has_joined, was_sent].count(it => it)}"
      expect everyone(first)
        == if has_joined { ["Coordinator", "ann", "eve"] } else { ["Coordinator", "ann"] }
    })
  })
}
