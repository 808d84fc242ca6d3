import test_tabs { css }
import server/scenarios { anonymous, wait }
import ./account { signed_in }
import ./main { play }
import ./people

test "the coordinator loads the sample once, at any time of day" with scenarios, test_tabs {
  set_time_limit(2m)
  play(() => {
    wait(each(0h, 15h, 17h))
    coordinator = signed_in("admin")
    tab = coordinator.open_tab("/nests")
    tab.click("Load a sample season")
    expect tab.texts(css(".stage")) == ["On eggs", "Courtship", "Chicks"]
    expect coordinator.send(Server.people.list()).count(it => it.is_warden) == 10
    expect coordinator.send(Server.sample.load()) fails e and e.message.contains("has no nests")
    expect anonymous()
      .send(Server.account.sign_in("morag.innes@club.example", "a-password")) fails _
  })
}

test "withdrawing a sample warden's invitation takes them off the coming shifts"
    with scenarios, test_tabs {
  set_time_limit(2m)
  play(() => {
    coordinator = signed_in("admin")
    coordinator.send(Server.sample.load())
    warden = coordinator.send(Server.people.list()).first_where(it => it.is_warden) else never
    tab = coordinator.open_tab("/roster?day=2027-03-08")
    expect tab.texts(css(".name")).has(warden.name)
    coordinator.send(Server.people.withdraw(warden.id))
    tab.reload()
    expect not tab.texts(css(".name")).any(it => it == warden.name or it == "A former member")
  })
}
