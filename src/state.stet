// The stored data, and the rules that every change to it follows.
import time { Date }
import server/saved_state { Tx }
import server/store
import ./access
import ./geodesy/event { Event }
import ./geodesy/network { Solved }
import ./geodesy/place { Place }

pub type Code = Text where is_code(it), "must be 1 to 16 capital letters, digits, - or _"
pub type Name = Text where 1 <= it.size <= 200

fn is_code(text: Str) -> Bool {
  1 <= text.size <= 16 and text.bytes.all(byte => byte is 'A'..='Z' | '0'..='9' | '-' | '_')
}

pub data Station { name: Name, place: Place }

// Wide enough for any map grid, even one whose eastings begin with a zone's number.
pub type Meters = F64 where -1e8 <= it <= 1e8

pub data Position { date: Date, east: Meters, north: Meters, height: Meters }

pub type Status = computing | failed | draft | published

pub data Solution {
  title: Name,
  requested_at: Moment,
  status: Status = :computing,
  events_version: Int = 0,  // The State's, when this was computed.
  published_at: Moment? = none,
  lists_final_outliers: Bool = false,  // False if the build that computed it didn't look for them.
}

pub data StationResult { centers: List<Text>, solved: Solved }

pub type State {
  pub stations: store.Table<Text, Station> = store.Table(),  // by code
  // By station, center and the first day of the month, in order of date. A row for each day would
  // take several times the memory, and make a start slow.
  pub positions: store.Table<(Text, Text, Date), List<Position>> = store.Table(),
  pub events: store.Table<Text, Event> = store.Table(),  // by id
  // Counts the changes to events, and to the stations that they may reach.
  pub events_version: Int = 0,
  pub solutions: store.Table<Text, Solution> = store.Table(),  // by id
  pub results: store.Table<(Text, Text), StationResult> = store.Table(),  // by solution and station
  pub current: Text? = none,  // The id of the solution that was published last.
}

pub State is store.Tables

pub const database = saved_state.Database<State>.new()

pub fn State.is_published(self, id: Str) -> Bool { @solutions.get(id)?.status == :published }

// It's false once the solution has been deleted, which staff may do at any time.
pub fn State.is_computing(self, id: Str) -> Bool { @solutions.get(id)?.status == :computing }

pub State is saved_state.Stored {
  keeps_jobs = true

  fn add_to_change(before: State, edit after: State, edit _tx: Tx) {
    is_unchanged = after.events.all_changes(before.events, (_, _, _) => false)
      and after.stations.all_old_rows(before.stations, _ => false)
    if not is_unchanged { after.events_version += 1 }
  }

  fn rules(before: State, after: State, edit tx: Tx) {
    // A new table won't compile until it's listed here.
    State { stations, positions, events, solutions, results, events_version, current: _ } = after

    by_staff = stations.all_changes(before.stations, (_, _, _) => tx.role == access.staff_role)
    tx.guard_rule("only staff change stations", by_staff)

    own_positions = positions.all_changes(before.positions, ((_, center, _), _, _) => {
      tx.role == access.center_role and center == tx.user_id
    })

    tx.guard_rule("only a center changes its own positions", own_positions)

    by_technician =
      events.all_changes(before.events, (_, _, _) => tx.role >= access.technician_role)
    tx.guard_rule("only technicians and staff change events", by_technician)

    is_final = solutions.all_old_rows(
      before.solutions,
      solution => solution.status is not :published,
    ) and results.all_changes(before.results, ((id, _), _, _) => not before.is_published(id))
    kept_final = tx.keeps_rule("a published solution never changes", is_final)
    proved require kept_final

    // The count never comes back to a stamp, so a draft whose stamp matches has missed nothing.
    is_counted = events_version > before.events_version
      or (events_version == before.events_version
        and events.all_changes(before.events, (_, _, _) => false)
        and stations.all_changes(before.stations, (_, was, new) => was is none or was == new))
    kept_counted = tx.keeps_rule("every change to an event or a station is counted", is_counted)
    proved require kept_counted

    // Otherwise a stamp could be paired with results that it wasn't made for.
    is_sealed = solutions.all_changes(before.solutions, (_, was, new) => {
      was?.status != :draft
        or new is none
        or (new?.status is some(:draft | :published) and new?.events_version == was?.events_version)
    })
      and results.all_changes(before.results, ((id, _), _, row) => {
        after.is_computing(id) or (row is none and not solutions.has(id))
      })

    kept_sealed = tx.keeps_rule("a draft keeps its stamp and its results", is_sealed)
    proved require kept_sealed

    // A stale draft could count the step at a newly recorded antenna change as steady motion.
    is_fresh = solutions.all_changes(before.solutions, (_, was, new) => {
      new?.status != :published
        or (was?.status == :draft
          and new?.events_version == events_version
          and events_version == before.events_version)
    })

    kept_fresh = tx.keeps_rule("only a draft that has every event is published", is_fresh)
    proved require kept_fresh

    staff_publish = solutions.all_changes(before.solutions, (_, _, new) => {
      new?.status != :published or tx.role == access.staff_role
    })

    tx.guard_rule("only staff publish", staff_publish)
  }
}
