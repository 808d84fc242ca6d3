// What the server saves, and the rules that it follows. Rows are held in memory, and each change is
// synced to a log on disk before the reply is sent.
part watch_hours

import server/members
import server/private_rows { Private }
import server/saved_state
import server/store
import ../share/nest { Breeding, Cap, Details, ShiftHour, WatchPoint }
import ../share/news { News }
import ../share/shift { Shift }
import ../share/slots { Minute, Slot }
import ./account_rules
import ./bookings { Booking }
import ./club_clock
import ./roles { Role }
import ./roster_rules
import ./safety

// A form shows the message that follows each `where`.
pub type UserName = Text
  where not it.is_blank() and it.char_count() <= 100, "Enter a name of up to 100 characters."

// Watch hours that have been replaced. They still apply to the slots before `replaced_in`.
pub data PastHours { replaced_in: Slot, from_hour: ShiftHour, until_hour: ShiftHour }

// A watch point is known by its position in `points`, so none is ever removed. `version` goes up
// with each change.
pub data Nest {
  details: Details,
  points: List<WatchPoint>,
  breeding: Breeding = Breeding {},
  version: Int = 1,
  past_hours: List<PastHours> = [],  // oldest first
}

// The cap on a watch point's coming shifts. Nobody may be at one that doesn't exist.
pub fn Nest.cap(self, point: Int) -> Cap {
  // The code and the roster's rules all ask this, so only this claim would notice a mistake in it.
  claim result
    == if @points.get(point) is some(WatchPoint { caps, .. }) {
      [caps.courtship, caps.eggs, caps.chicks, caps.fledged][@breeding.days.size]
    } else {
      0
    }

  @points.get(point)?.caps.during(@breeding.stage()) else 0
}

pub type DirectionsText = Text
  where it.char_count() <= 4_000, "Keep the directions to 4,000 characters."

pub data Directions { text: DirectionsText }

pub type NoteText = Text where it.char_count() <= 1_000, "Keep the note to 1,000 characters."

pub data Note { text: NoteText }

// A notice keeps the name of its place, so that it still makes sense if the nest is removed.
pub data Notice {
  at: Moment,
  slot: Slot,
  place_name: Text,
  news: News,
  cause: Text,
  is_read: Bool = false,
}

// Whom an appeal has to leave out for one gap, until that is filled.
pub data GapRecord { opened_by: Text? = none, asked: Set<Text> = Set() }

pub type State {
  // By member id. These are what other members see, and not email addresses.
  pub names: store.Table<Text, UserName> = store.Table(),
  pub nests: store.Table<Text, Nest> = store.Table(),      // by id
  pub wardens: store.Table<Text, Moment> = store.Table(),  // when each was approved, by member id
  pub bookings: store.Table<bookings.Key, Booking, store.InMemory, bookings.Indexes> =
    store.Table(),
  pub notices: store.Table<(Text, Text), Notice> = store.Table(),  // by member and id

  // By nest id, which is also each row's owner. Only `access.directions` can look inside one.
  pub directions: store.Table<Text, Private<Directions>> = store.Table(),

  // Who has lost or given up a place after its directions opened, and when, by nest and member.
  // Without this, someone could take a shift, read the way and withdraw, and leave no trace.
  pub dropouts: store.Table<(Text, Text), Moment> = store.Table(),

  // A note has the key of its author's booking. Only `access.note` can look inside one.
  pub notes: store.Table<bookings.Key, Private<Note>> = store.Table(),

  pub gap_records: store.Table<(Text, Int), GapRecord> = store.Table(),  // by nest and slot
  pub appeals_off: store.Table<Text, Moment> = store.Table(),            // since when, by member id

  // Who last sent each invitation that hasn't been accepted, by the id of whoever is invited. One
  // that was sent before these were kept has no row.
  pub invitations: store.Table<Text, Text> = store.Table(),
}

pub State is store.Tables

pub fn State.place_name(self, shift: Shift) -> Text {
  nest = @nests.get(shift.nest_id) else panic("a shift's nest is found before it's named")
  "{nest.details.name}, {nest.points[shift.point].name}"
}

pub const database = saved_state.Database<State>.new()

// Users sign in with an email address that they've shown is theirs. Their session is in a cookie.
pub const store_options: saved_state.Options = saved_state.Options {
  members: members.Options {
    token_transport: :cookie,
    names: :confirmed_emails,
    // So that a coordinator who leaves can be removed by another.
    top_role: Role.coordinator.rank,
  },
}

pub State is saved_state.Stored {
  keeps_members = true
  keeps_jobs = true
  staff_role = Role.coordinator.rank

  // This runs after every change, whichever mutation or job made it. If a rule is broken, nothing
  // is saved. A rule is written here only if it's proved never to be broken. The other checks are
  // in account_rules.stet and roster_rules.stet.
  fn rules(before: State, after: State, edit tx: saved_state.Tx) {
    State {
      names: _,
      nests,
      wardens,
      bookings: _,
      notices: _,
      directions,
      dropouts: _,
      notes: _,
      gap_records: _,
      appeals_off: _,
      invitations: _,
    } = after

    by_coordinator = tx.role >= Role.coordinator.rank

    same_nests = nests.all_changes(before.nests, (_, _, _) => false)
    kept_nests = tx.keeps_rule("only the coordinator changes a nest", by_coordinator or same_nests)
    proved require kept_nests

    same_wardens = wardens.all_changes(before.wardens, (_, _, _) => false)
    kept_wardens =
      tx.keeps_rule("only the coordinator approves wardens", by_coordinator or same_wardens)
    proved require kept_wardens

    same_directions = directions.all_changes(before.directions, (_, _, _) => false)
    kept_directions =
      tx.keeps_rule("only the coordinator writes directions", by_coordinator or same_directions)
    proved require kept_directions

    // No change can break the cap, or leave a learner without a warden. Only tests skip this proof.
    now = club_clock.at(tx.now)
    if not tx.skips_proof {
      proved require if safety.is_safe(before, now) { safety.is_safe(after, now) }
    }

    account_rules.guard_all(before, after, edit tx)
    roster_rules.guard_all(before, after, edit tx, now)
  }
}
