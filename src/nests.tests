import time { Date }
import server/scenarios { TestClient, anonymous }
import ../share/nest { Caps }
import ./account { joined, signed_in }
import ./main { play }

// Scenes start on Monday 1 March 2027, just after 09:00.
pub fn march(day: Int) -> Date { Date.of(2027, 3, day) else panic("March has 31 days") }

pub const alder = Details {
  name: "Alder",
  species: "Osprey",
  first_day: march(1),
  last_day: march(31),
  from_hour: 6,
  until_hour: 18,
}

pub const hide = WatchPoint {
  name: "Hide",
  caps: Caps { courtship: 3, eggs: 2, chicks: 4, fledged: 0 },
}

pub fn add_nest(coordinator: TestClient) -> Text { coordinator.send(Server.nests.add(alder, hide)) }

test "only the coordinator adds a nest, and only members see it" with scenarios {
  play(() => {
    (ann, id) = (joined("ann"), add_nest(signed_in("admin")))
    expect ann.send(Server.nests.add(alder, hide)) fails e and e.kind is :forbidden
    expect ann.send(Server.nests.list()).map(it => it.id) == [id]
    expect anonymous().send(Server.nests.list()) fails e and e.kind is :signed_out
  })
}
