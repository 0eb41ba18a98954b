// The stored data, and the rules that every change to it follows.
import time { Date }
import server/saved_state { Tx }
import server/store
import ./access
import ./geodesy/event { Event }
import ./geodesy/place { Place }

pub type Code = Text where is_code(it), "must be 1 to 16 capital letters, digits, - or _"
pub type Name = Text where 1 <= it.size <= 200

fn is_code(text: Str) -> Bool {
  1 <= text.size <= 16 and text.bytes.all(byte => byte is 'A'..='Z' | '0'..='9' | '-' | '_')
}

pub data Station { name: Name, place: Place }

// Wide enough for any map grid, even one whose eastings begin with a zone's number.
pub type Meters = F64 where -1e8 <= it <= 1e8

pub data Position { date: Date, east: Meters, north: Meters, height: Meters }

pub type State {
  pub stations: store.Table<Text, Station> = store.Table(),  // by code
  // By station, center and the first day of the month, in order of date. A row for each day would
  // take several times the memory, and make a start slow.
  pub positions: store.Table<(Text, Text, Date), List<Position>> = store.Table(),
  pub events: store.Table<Text, Event> = store.Table(),  // by id
}

pub State is store.Tables

pub const database = saved_state.Database<State>.new()

pub State is saved_state.Stored {
  fn rules(before: State, after: State, edit tx: Tx) {
    // A new table won't compile until it's listed here.
    State { stations, positions, events } = after

    by_staff = stations.all_changes(before.stations, (_, _, _) => tx.role == access.staff_role)
    tx.guard_rule("only staff change stations", by_staff)

    own_positions = positions.all_changes(before.positions, ((_, center, _), _, _) => {
      tx.role == access.center_role and center == tx.user_id
    })

    tx.guard_rule("only a center changes its own positions", own_positions)

    by_technician =
      events.all_changes(before.events, (_, _, _) => tx.role >= access.technician_role)
    tx.guard_rule("only technicians and staff change events", by_technician)
  }
}
