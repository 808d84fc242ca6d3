// Scenes run the real main on a simulated network, disk and clock. helpers.tests sets up clubs.
import test_tabs { BrowserTab, css, open_tab }
import server/scenarios { TestClient, becomes_true, checkpoint }
import ./helpers {
  book, club_at, invited, last_mail, mailed_code, member, new_club, sign_in_by_form, watched,
}
import ./roles { Role }

// Starts the server and runs a scene. Put any settings that the server needs here, as in "LIMIT=5".
pub fn play(scene: fn()) {
  settings: [Str] = [
    "ADMIN_EMAIL=admin@example.com",
    "ADMIN_PASSWORD=a-password",
    "SMTP={scenarios.mail_relay_address("smtp")}",
    "MAIL_FROM=app@example.com",
    "SITE_URL=https://app.example",
  ]

  scenarios.run(main, settings: settings, scene)
}

test "My shifts opens from the navigation, on a wide screen and on a phone"
    with scenarios, test_tabs {
  set_time_limit(3m)
  play(() => {
    (club, width) = (new_club(), each(1280, 390))
    (client, addresses): (TestClient, List<Text>) = if each(true, false) {
      (member("ann"), ["/roster", "/wanted", "/account"])
    } else {
      (club.coordinator, ["/season", "/nests", "/people"])
    }

    tab = client.open_tab("/")
    tab.resize(width, 800)
    for address in addresses {
      tab.visit(address)
      tab.click(css("nav a", text: "My shifts"))
      expect tab.address() == "/" and tab.texts(css("h1")) == ["My shifts"]
      expect tab.texts(css("nav [aria-current]")) == ["My shifts"]
    }
  })
}

// This finds the screens by their links, so it also tries those that are added later.
test "every link on every screen has an address, and a click opens a screen there"
    with scenarios, test_tabs {
  set_time_limit(5m)
  play(() => {
    (role, screen_count) = each((Role.member, 4), (Role.coordinator, 8))
    club = club_at(watched("Alder", days: (1, 1), hours: (12, 18)))
    ann = invited("ann", role).0
    book(ann, club.shift(1, 12))

    tab = ann.open_tab("/")
    var paths: List<Text> = ["/"], followed = Set<Text>(), done = 0
    while done < paths.size {
      path = copy paths[done]
      tab.visit(path)
      expect tab.count(css("a:not([href])")) == 0
      for label in tab.texts(css("a")) {
        address = tab.attribute(css("a", text: label), "href") else never
        if not followed.add(address) { continue }
        tab.click(css("a", text: label))
        expect tab.address() == address and not tab.is_visible("Back to your shifts")
        found = Text(address.cut('?').0)
        if not paths.has(found) { paths.push(found) }
        if address != path { tab.back() }
      }

      done += 1
    }

    expect paths.size == screen_count
  })
}

fn take_tomorrows_noon(tab: BrowserTab) {
  tab.click("Roster")
  tab.click("Tue 2 Mar, 12:00–15:15")
  tab.click("Take shift as recorder")
}

test "the example in README.md goes as it says" with scenarios, test_tabs {
  set_time_limit(3m)
  play(() => {
    (office, since) = (open_tab("/"), checkpoint())
    sign_in_by_form(office, "admin", "a-password")
    office.click("Nests")
    office.click("Add a nest")
    office.type("Site name", "Alder")
    office.type("Species", "Osprey")
    office.type("First day", "2027-03-01")
    office.type("Last day", "2027-03-08")
    office.type("Watch point's name", "Hide")
    office.type("On eggs cap", "1")
    office.click("Add nest")
    take_tomorrows_noon(office)

    office.click("Members")
    office.click("Invite someone")
    office.type("Their name", "Ann")
    office.type("Their email", "ann@example.com")
    office.click("Invite")

    ann = open_tab("/reset#{mailed_code("ann", since)}", browser: "private")
    ann.type("Password", "anns-own-password")
    ann.click("Set password")
    ann.click("Sign in with it")
    sign_in_by_form(ann, "ann", "anns-own-password")
    take_tomorrows_noon(ann)
    ann.click(css("nav a", text: "My shifts"))
    expect ann.is_visible("Recorder, with Coordinator (recorder)")

    office.click("Nests")
    office.click("Alder")
    office.click("Record laying…")
    expect office.is_visible("Hide: cap 3 → 1")
    expect office.texts(css("dialog td[data-label]"))
      == ["Ann", "Recorder", "Tue 2 Mar, 12:00–15:15", "Hide", "Stood down"]
    expect ann.count(css("#confirmed li")) == 1

    office.click("Confirm")
    told = "You've been stood down to the waiting list"
    expect becomes_true(5s, () => ann.is_visible(told) and last_mail(since, "ann").contains(told))
  })
}
