import test_tabs { css }
import server/scenarios { anonymous, wait }
import ./helpers { Club, alder, book, hide, leave, member, new_club, signed_in }
import ./main { play }
import ./notes

test "only the coordinator adds a nest, and only members see it" with scenarios {
  play(() => {
    (ann, id) = (member("ann"), new_club().nest_id)
    expect ann.send(Server.nests.add(alder, hide)) fails e and e.kind is :forbidden
    expect ann.send(Server.nests.list()).map(it => it.id) == [id]
    expect anonymous().send(Server.nests.list()) fails e and e.kind is :signed_out
  })
}

test "the coordinator adds a nest, after being told of a season that runs backward"
    with scenarios, test_tabs {
  play(() => {
    tab = signed_in("admin").open_tab("/nests")
    tab.click("Add a nest")
    tab.type("Site name", "Birch")
    tab.type("Species", "Chough")
    tab.type("First day", "2027-04-01")
    tab.type("Last day", "2027-03-31")
    tab.type("Watch point's name", "Cliff")
    tab.type("On eggs cap", "2")
    tab.click("Add nest")
    expect tab.is_visible("The season can't end before it begins.")

    tab.type("Last day", "2027-06-30")
    tab.click("Add nest")
    expect tab.is_visible("Chough, watched 06:00–21:00 from 1 Apr to 30 Jun 2027")
    tab.click("Add a watch point")
    tab.type("Watch point's name", "Gate")
    tab.type("Fledged cap", "0")
    tab.click("Review…")
    tab.click("Confirm")
    expect tab.texts(css("td[data-label]")).join(", ")
      == "Cliff, 3 now, 2, 3, 3, Edit, Gate, 3 now, 3, 3, 0, Edit"
  })
}

test "an edit that began before another was saved doesn't undo it" with scenarios, test_tabs {
  play(() => {
    Club { coordinator, nest_id } = new_club()
    address = "/nests/{nest_id}"
    (laptop, phone) =
      (coordinator.open_tab(address), coordinator.open_tab(address, browser: "phone"))
    phone.click("Edit details")
    laptop.click("Edit details")
    laptop.type("Until", "21:00")
    laptop.click("Review…")
    laptop.click("Confirm")
    expect laptop.is_visible("Osprey, watched 06:00–21:00 from 1 Mar to 31 Mar 2027")
    phone.click("Review…")
    expect phone.screen().contains("This nest has changed since you began.")
      and not phone.is_visible("Confirm")
  })
}

test "a nest is only removed once nobody has a coming shift there" with scenarios, test_tabs {
  play(() => {
    (club, ann) = (new_club(), member("ann"))
    book(ann, club.shift(1, 12))
    removing = Server.nests.remove(Seen.of(ann.send(Server.nests.one(club.nest_id))))
    expect ann.send(removing) fails e and e.kind is :forbidden
    expect club.coordinator.send(removing) fails e and e.message.contains("still have shifts")

    wait(7h)
    tab = club.coordinator.open_tab("/nests/{club.nest_id}")
    tab.click("Remove this nest…")
    tab.click("Remove nest")
    expect tab.address() == "/nests" and tab.is_visible("Load a sample season")
    expect ann.open_tab("/").screen().contains("You have no shifts coming up.")
  })
}

test "someone who has left a shift that's under way doesn't keep its nest from being removed"
    with scenarios {
  play(() => {
    (club, ann) = (new_club(), member("ann"))
    book(ann, club.shift(1, 12))
    wait(4h)
    leave(ann, club.shift(1, 12))
    club.coordinator.send(Server.nests.remove(Seen.of(ann.send(Server.nests.one(club.nest_id)))))
    expect ann.send(Server.nests.list()).is_empty() and ann.send(Server.notes.to_write()).is_empty()
  })
}
