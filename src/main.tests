// Scenes run the real main on a simulated network, disk and clock. items.tests has examples.
import test_tabs { css }
import server/scenarios { TestClient }
import ./account { joined }
import ./shifts { new_club }

// Starts the server and runs a scene. Put any settings that the server needs here, as in "LIMIT=5".
pub fn play(scene: fn()) {
  settings: [Str] = [
    "ADMIN_EMAIL=admin@example.com",
    "ADMIN_PASSWORD=a-password",
    "SMTP={scenarios.mail_relay_address("smtp")}",
    "MAIL_FROM=app@example.com",
    "SITE_URL=https://app.example",
  ]

  scenarios.run(main, settings: settings, scene)
}

test "My shifts opens from the navigation, on a wide screen and on a phone"
    with scenarios, test_tabs {
  set_time_limit(3m)
  play(() => {
    (club, width) = (new_club(), each(1280, 390))
    (client, addresses): (TestClient, List<Text>) = if each(true, false) {
      (joined("ann"), ["/roster", "/wanted", "/account"])
    } else {
      (club.coordinator, ["/season", "/nests", "/people"])
    }

    tab = client.open_tab("/")
    tab.resize(width, 800)
    for address in addresses {
      tab.visit(address)
      tab.click(css("nav a", text: "My shifts"))
      expect tab.address() == "/" and tab.texts(css("h1")) == ["My shifts"]
    }
  })
}
