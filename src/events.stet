// The routes for equipment changes, earthquakes and confirmations of ground movement.
import error
import json { Json }
import time { Date }
import server/http { Anyone, Request, Response }
import server/verbs { Verbs }
import ./access { Technician }
import ./dates
import ./geodesy/event {
  Earthquake, Equipment, EquipmentChange, Event, GroundMovement, Magnitude, Radius,
}
import ./geodesy/place { Latitude, Longitude, Place }
import ./state { Code, State, database }

const max_events = 100_000
const max_creeping = 20

pub fn add_routes(edit router: http.Router<Text>) {
  router.read("GET /events", list)
  router.write("POST /equipment-changes", add_equipment_change)
  router.write("POST /earthquakes", add_earthquake)
  router.write("POST /ground-movements", add_ground_movement)
  router.write("PUT /earthquakes/:id/creep", mark)
  router.write("DELETE /earthquakes/:id/creep", unmark)
  router.write("DELETE /events/:id", withdraw)
}

type Note = Text where it.size <= 1_000

data NewChange is Json { station: Code, date: Date, equipment: Equipment, note: Note = "" }

fn add_equipment_change(technician: Technician, request: Request, new: NewChange) -> Response {
  change = EquipmentChange { station: new.station, equipment: new.equipment }
  add(technician, request, Event {
    date: new.date,
    kind: :equipment_change(change),
    note: new.note,
  })
}

data NewEarthquake is Json {
  date: Date,
  latitude: Latitude,
  longitude: Longitude,
  magnitude: Magnitude,
  radius_km: Radius? = none,
  note: Note = "",
}

fn add_earthquake(technician: Technician, request: Request, new: NewEarthquake) -> Response {
  quake = Earthquake {
    epicenter: Place { latitude: new.latitude, longitude: new.longitude },
    magnitude: new.magnitude,
    radius_km: new.radius_km else event.usual_radius_km(new.magnitude),
  }

  add(technician, request, Event { date: new.date, kind: :earthquake(quake), note: new.note })
}

data NewMovement is Json { station: Code, date: Date, through: Date? = none, note: Note = "" }

fn add_ground_movement(technician: Technician, request: Request, new: NewMovement) -> Response {
  movement = GroundMovement { station: new.station, through: new.through else new.date }
  add(technician, request, Event {
    date: new.date,
    kind: :ground_movement(movement),
    note: new.note,
  })
}

fn add(technician: Technician, request: Request, new: Event) -> Response {
  database.write(request, technician.caller, (state, tx) => {
    dates.require_possible(new.date, tx.now, "date")
    match new.kind {
      :equipment_change(change) => require_station(state, change.station)
      :earthquake(_) => {}
      :ground_movement(movement) => {
        dates.require_possible(movement.through, tx.now, "through")
        if movement.through < new.date {
          fail error.with_field(
            error.bad_request("can't be before `date`", code: "bad_date"),
            "through",
          )
        }

        require_station(state, movement.station)
      }
    }

    if state.events.size() >= max_events { fail error.conflict(code: "too_many_events") }
    id = tx.new_id()
    state.events.insert(id, new)
    http.json_of(201, event_reply(id, new))
  })
}

fn require_station(state: State, code: Str) {
  if not state.stations.has(code) {
    fail error.with_field(error.bad_request(code: "unknown_station"), "station")
  }
}

fn withdraw(technician: Technician, request: Request, id: Str) -> Response {
  database.write(request, technician.caller, (state, _) => {
    if not state.events.has(id) { fail error.not_found() }
    state.events.remove(id)
    http.empty(204)
  })
}

data NewCreep is Json { radius_km: Radius? = none }

fn mark(
  technician: Technician,
  request: Request,
  id: Str,
  body: http.Body,
  later: http.Later<NewCreep>,
) -> Response {
  new = if body.bytes.is_empty() { NewCreep {} } else { later.read() }
  database.write(request, technician.caller, (state, _) => {
    quake = find_earthquake(state, id)
    radius_km = new.radius_km else quake.radius_km
    if radius_km > quake.radius_km {
      fail error.with_field(
        error.bad_request("can't exceed the earthquake's own", code: "bad_radius"),
        "radius_km",
      )
    }

    if quake.creep_radius_km is none and creeping_count(state) >= max_creeping {
      fail error.conflict(code: "too_many_creeping")
    }

    // Marking makes drafts stale even if the radius stays, which the State wouldn't count.
    if quake.creep_radius_km == radius_km { state.events_version += 1 }
    marked = save_earthquake(edit state, id, Earthquake { ..quake, creep_radius_km: radius_km })
    http.json_of(200, event_reply(id, marked))
  })
}

fn unmark(technician: Technician, request: Request, id: Str) -> Response {
  database.write(request, technician.caller, (state, _) => {
    quake = find_earthquake(state, id)
    if quake.creep_radius_km is none { fail error.not_found() }
    _ = save_earthquake(edit state, id, Earthquake { ..quake, creep_radius_km: none })
    http.empty(204)
  })
}

fn find_earthquake(state: State, id: Str) -> Earthquake {
  :earthquake(quake) = error.found(state.events.get(id)).kind else fail error.not_found()
  quake
}

// Returns the event as it now is.
fn save_earthquake(edit state: State, id: Str, quake: Earthquake) -> Event {
  changed = Event { ..error.found(state.events.get(id)), kind: :earthquake(quake) }
  state.events.put(id, changed)
  changed
}

fn creeping_count(state: State) -> Int {
  var count = 0
  for row in state.events.all() {
    if row.value().kind is :earthquake(quake) and quake.creep_radius_km is not none { count += 1 }
  }

  count
}

// An event has the fields of its own kind.
data EventReply is Json {
  id: Text,
  kind: Text,
  date: Date,
  through: Date? = none,
  station: Text? = none,
  equipment: Equipment? = none,
  latitude: F64? = none,
  longitude: F64? = none,
  magnitude: F64? = none,
  radius_km: F64? = none,
  creep_radius_km: F64? = none,
  note: Text,
}

fn event_reply(id: Str, recorded: Event) -> EventReply {
  Event { date, kind, note } = recorded
  match kind {
    :equipment_change(EquipmentChange { station, equipment }) => EventReply {
      id,
      kind: "equipment_change",
      date,
      station,
      equipment,
      note,
    }
    :earthquake(Earthquake {
      epicenter: Place { latitude, longitude },
      magnitude,
      radius_km,
      creep_radius_km,
    }) => EventReply {
      id,
      kind: "earthquake",
      date,
      latitude,
      longitude,
      magnitude,
      radius_km,
      creep_radius_km,
      note,
    }
    :ground_movement(GroundMovement { station, through }) => EventReply {
      id,
      kind: "ground_movement",
      date,
      through,
      station,
      note,
    }
  }
}

data Wanted is http.Query { station: Text? = none, cursor: Text = "" }
data EventsReply is Json { events: List<EventReply>, next: Text? }

fn list(_: Anyone, request: Request, wanted: Wanted) -> EventsReply {
  database.read(request, state => {
    only = if wanted.station is some(code) {
      some((code, error.found(state.stations.get(code)).place))
    } else {
      none
    }

    page = state.events.all().page(wanted.cursor, 500, (id, recorded) => {
      if only is some((code, place)) and not recorded.affects(code, place) { return none }
      some(event_reply(id, recorded))
    })

    EventsReply { events: page.items, next: page.next }
  })
}
