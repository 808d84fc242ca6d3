// Who may see and do what. Queries and mutations get their rows from these functions, and don't
// test the user themselves. The coordinator's own exports take `Staff`, which refuses anyone else.
import calls
import server/backend { User }
import ./roles
import ./state { Nest, State }

pub fn is_coordinator(user: User) -> Bool { roles.with_rank(user.role) is :coordinator }

// Every member may read every nest, since that leaves out where it is.
pub fn nest(db: State, id: Str) -> Nest {
  db.nests.get(id) else fail calls.not_found("That nest isn't on the roster.")
}
