import calls { Seen }
import test_tabs { css }
import server/scenarios { TestClient, anonymous, wait }
import ./account
import ./helpers { Club, revise, signed_in }
import ./main { play }
import ./nests
import ./people

test "the coordinator loads the sample once, at any time of day" with scenarios, test_tabs {
  set_time_limit(2m)
  play(() => {
    wait(each(0h, 15h, 17h))
    coordinator = signed_in("admin")
    tab = coordinator.open_tab("/nests")
    tab.click("Load a sample season")
    expect tab.texts(css(".stage")) == ["On eggs", "Courtship", "Chicks"]
    expect coordinator.send(Server.people.list()).count(it => it.is_warden) == 10
    expect coordinator.send(Server.sample.load()) fails e and e.message.contains("has no nests")
    expect anonymous()
      .send(Server.account.sign_in("morag.innes@club.example", "a-password")) fails _
  })
}

test "withdrawing a sample warden's invitation takes them off the coming shifts"
    with scenarios, test_tabs {
  set_time_limit(2m)
  play(() => {
    coordinator = signed_in("admin")
    coordinator.send(Server.sample.load())
    warden = coordinator.send(Server.people.list()).first_where(it => it.is_warden) else never
    tab = coordinator.open_tab("/roster?day=2027-03-08")
    expect tab.texts(css(".name")).has(warden.name)
    coordinator.send(Server.people.withdraw(warden.id))
    tab.reload()
    expect not tab.texts(css(".name")).any(it => it == warden.name or it == "A former member")
  })
}

// Ends each nest's season, and removes it.
fn clear_away(coordinator: TestClient) {
  for nest in coordinator.send(Server.nests.list()) {
    ended = Details { ..nest.details, last_day: nest.details.first_day }
    _ = revise(Club { coordinator, nest_id: nest.id }, :details(ended))
    coordinator.send(Server.nests.remove(Seen.of(coordinator.send(Server.nests.one(nest.id)))))
  }
}

test "loading the sample again gives no shifts to its members who were disabled" with scenarios {
  set_time_limit(2m)
  play(() => {
    coordinator = signed_in("admin")
    coordinator.send(Server.sample.load())
    clear_away(coordinator)
    invented = coordinator.send(Server.people.list()).filter(it => it.is_invited)
    disabled = invented[..each(1, 22)]
    for person in disabled {
      _ = coordinator.send(Server.people.set_disabled(person.id, true))
    }

    coordinator.send(Server.sample.load())
    for person in coordinator.send(Server.people.list()).filter(it => it.is_invited) {
      expect (person.coming_shifts == 0) == person.is_disabled
    }
  })
}
