// The stored data, and the rules that every change to it follows.
import server/saved_state { Tx }
import server/store
import ./access
import ./geodesy/place { Place }

pub type Code = Text where is_code(it), "must be 1 to 16 capital letters, digits, - or _"
pub type Name = Text where 1 <= it.size <= 200

fn is_code(text: Str) -> Bool {
  1 <= text.size <= 16 and text.bytes.all(byte => byte is 'A'..='Z' | '0'..='9' | '-' | '_')
}

pub data Station { name: Name, place: Place }

pub type State {
  pub stations: store.Table<Text, Station> = store.Table(),  // by code
}

pub State is store.Tables

pub const database = saved_state.Database<State>.new()

pub State is saved_state.Stored {
  fn rules(before: State, after: State, edit tx: Tx) {
    // A new table won't compile until it's listed here.
    State { stations } = after

    by_staff = stations.all_changes(before.stations, (_, _, _) => tx.role == access.staff_role)
    tx.guard_rule("only staff change stations", by_staff)
  }
}
