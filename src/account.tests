import tasks
import test_tabs { open_tab }
import server/scenarios { TestClient, anonymous, checkpoint }
import ./helpers { invited, mail_counts, member, sign_in_by_form, signed_in }
import ./main { play }
import ./people

test "signing in takes the right password, which its owner can change" with scenarios, test_tabs {
  play(() => {
    (_, tab) = (member("ann"), open_tab("/"))
    sign_in_by_form(tab, "ann", "a-wrong-one")
    expect tab.is_visible("Those details don't match an account.")
    sign_in_by_form(tab, "ann", "a-password")
    tab.visit("/account")
    tab.type("Current password", "a-password")
    tab.type("New password", "another-password")
    tab.click("Change password")
    expect tab.is_visible("Your password has been changed.")
  })
}

test "a call to join is refused, with or without a code, and mails nobody" with scenarios {
  play(() => {
    (since, code) = (checkpoint(), each(none, some(Text("")), some(Text("123456"))))
    joining = Server.account.join("ann", "ann@example.com", "a-password", code)
    expect anonymous().send(joining) fails e
      and e.kind is :forbidden
      and e.message == "You need an invitation to join."
    expect mail_counts(since, ["ann"]) == [0]
    expect anonymous().send(Server.account.sign_in("ann@example.com", "a-password")) fails _
  })
}

test "the first coordinator puts her own name on the roster" with scenarios, test_tabs {
  play(() => {
    coordinator = signed_in("admin")
    tab = coordinator.open_tab("/account")
    tab.type("Your name on the roster", "Jean Ross")
    tab.click("Save name")
    expect coordinator.send(Server.account.my_name()) == "Jean Ross"
  })
}

// ## Names

// Gives the name as it was saved, or else the reason for refusing it.
fn renamed(client: TestClient, name: UserName) -> Text {
  was = client.send(Server.account.my_name())
  client.send(Server.account.rename(Edit.of(was, name))) catch e {
    expect client.send(Server.account.my_name()) == was
    return e.message
  }
}

const taken = "Someone else already has that name."
const reserved = "Only a coordinator can be called Coordinator."

test "a member is told why they can't have another's name, or be Coordinator"
    with scenarios, test_tabs {
  play(() => {
    expect renamed(member("bo"), "Bo Reed") == "Bo Reed"
    ann = member("ann")
    tab = ann.open_tab("/account")
    for (name, reason) in [(" bo  REED ", taken), ("coordinator", reserved)] {
      tab.type("Your name on the roster", name)
      tab.click("Save name")
      expect tab.is_visible(reason) and ann.send(Server.account.my_name()) == "ann"
    }

    expect renamed(ann, "Ann") == "Ann" and renamed(ann, "ANN") == "ANN"
  })
}

test "case and spaces are ignored in any alphabet, but accents and gaps between words count" {
  expect name_key("\u{a0}SIÂN\t\u{2003}Rees\n") == name_key("Sia\u{302}n rees")
  expect name_key(each("Sian Rees", "SiânRees")) != name_key("Siân Rees")
}

test "only a coordinator may be Coordinator, and only once that name is free" with scenarios {
  play(() => {
    (ann, (cora, _)) = (member("ann"), invited("cora", :coordinator))
    expect renamed(cora, "Coordinator") == taken
    expect renamed(signed_in("admin"), "Jean Ross") == "Jean Ross"
    expect renamed(ann, " COORDINATOR") == reserved
    expect renamed(cora, "Coordinator") == "Coordinator"
  })
}

test "an invitation can repeat a name, and its first holder can still save it as it is"
    with scenarios {
  play(() => {
    (ann, coordinator) = (member("ann"), signed_in("admin"))
    coordinator.send(Server.people.invite("ann", "another@example.com", :member))
    expect coordinator.send(Server.people.list()).count(it => it.name == "ann") == 2
    expect renamed(ann, "ann") == "ann" and renamed(ann, "ANN") == taken
  })
}

test "of two who ask for a name at the same moment, just one gets it" with scenarios {
  play(() => {
    names: List<Text> = ["ann", "cy"]
    rivals = names.map(name => member(name))
    simulate(only: [], () => {
      replies = tasks.map_index(
        2,
        i => rivals[i].post_call(Server.account.rename(Edit.of(names[i], "Robin"))),
      )
      winner = replies.find_where(it => it.status() == 200) else panic("both were refused")
      expect replies[1 - winner].contains(taken)
      expect rivals[winner].send(Server.account.my_name()) == "Robin"
      expect rivals[1 - winner].send(Server.account.my_name()) == names[1 - winner]
    })
  })
}
