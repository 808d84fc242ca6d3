// The club's nests.
import server/backend { Staff, Tx, User }
import ../share/nest { Breeding, Details, WatchPoint }
import ./access
import ./state { Nest, State }

pub data ShownNest {
  key id: Text,
  version: Int,
  details: Details,
  points: List<WatchPoint>,
  breeding: Breeding,
}

pub fn shown(id: Str, saved: Nest) -> ShownNest {
  Nest { version, details, points, breeding } = saved
  ShownNest { id, version, details, points, breeding }
}

export query list(_user: User, db: State) -> List<ShownNest> {
  db.nests.all().map(row => shown(row.key(), row.value()))
}

export query one(_user: User, db: State, id: Text) -> ShownNest { shown(id, access.nest(db, id)) }

export mutation add(
  _: Staff,
  edit db: State,
  edit tx: Tx,
  details: Details,
  point: WatchPoint,
) -> Text {
  id = tx.new_id()
  db.nests.insert(id, Nest { details, points: [point] })
  id
}
