// The routes for equipment changes and earthquakes.
import error
import json { Json }
import time { Date }
import server/http { Anyone, Request, Response }
import server/verbs { Verbs }
import ./access { Technician }
import ./dates
import ./geodesy/event { Earthquake, Equipment, EquipmentChange, Event, Magnitude, Radius }
import ./geodesy/place { Latitude, Longitude, Place }
import ./state { Code, database }

const max_events = 100_000

pub fn add_routes(edit router: http.Router<Text>) {
  router.read("GET /events", list)
  router.write("POST /equipment-changes", add_equipment_change)
  router.write("POST /earthquakes", add_earthquake)
  router.write("DELETE /events/:id", withdraw)
}

type Note = Text where it.size <= 1_000

data NewChange is Json { station: Code, date: Date, equipment: Equipment, note: Note = "" }

fn add_equipment_change(technician: Technician, request: Request, new: NewChange) -> Response {
  change = EquipmentChange { station: new.station, equipment: new.equipment }
  add(technician, request, Event {
    date: new.date,
    kind: :equipment_change(change),
    note: new.note,
  })
}

data NewEarthquake is Json {
  date: Date,
  latitude: Latitude,
  longitude: Longitude,
  magnitude: Magnitude,
  radius_km: Radius? = none,
  note: Note = "",
}

fn add_earthquake(technician: Technician, request: Request, new: NewEarthquake) -> Response {
  quake = Earthquake {
    epicenter: Place { latitude: new.latitude, longitude: new.longitude },
    magnitude: new.magnitude,
    radius_km: new.radius_km else event.usual_radius_km(new.magnitude),
  }

  add(technician, request, Event { date: new.date, kind: :earthquake(quake), note: new.note })
}

fn add(technician: Technician, request: Request, new: Event) -> Response {
  database.write(request, technician.caller, (state, tx) => {
    dates.require_possible(new.date, tx.now, "date")
    if new.kind is :equipment_change(change) and not state.stations.has(change.station) {
      fail error.with_field(error.bad_request(code: "unknown_station"), "station")
    }

    if state.events.size() >= max_events { fail error.conflict(code: "too_many_events") }
    id = tx.new_id()
    state.events.insert(id, new)
    http.json_of(201, event_reply(id, new))
  })
}

fn withdraw(technician: Technician, request: Request, id: Str) -> Response {
  database.write(request, technician.caller, (state, _) => {
    if not state.events.has(id) { fail error.not_found() }
    state.events.remove(id)
    http.empty(204)
  })
}

// An event has the fields of its own kind.
data EventReply is Json {
  id: Text,
  kind: Text,
  date: Date,
  station: Text? = none,
  equipment: Equipment? = none,
  latitude: F64? = none,
  longitude: F64? = none,
  magnitude: F64? = none,
  radius_km: F64? = none,
  note: Text,
}

fn event_reply(id: Str, recorded: Event) -> EventReply {
  Event { date, kind, note } = recorded
  match kind {
    :equipment_change(EquipmentChange { station, equipment }) => EventReply {
      id,
      kind: "equipment_change",
      date,
      station,
      equipment,
      note,
    }
    :earthquake(Earthquake {
      epicenter: Place { latitude, longitude },
      magnitude,
      radius_km,
    }) => EventReply {
      id,
      kind: "earthquake",
      date,
      latitude,
      longitude,
      magnitude,
      radius_km,
      note,
    }
  }
}

data Wanted is http.Query { station: Text? = none, cursor: Text = "" }
data EventsReply is Json { events: List<EventReply>, next: Text? }

fn list(_: Anyone, request: Request, wanted: Wanted) -> EventsReply {
  database.read(request, state => {
    only = if wanted.station is some(code) {
      some((code, error.found(state.stations.get(code)).place))
    } else {
      none
    }

    page = state.events.all().page(wanted.cursor, 500, (id, recorded) => {
      if only is some((code, place)) and not recorded.affects(code, place) { return none }
      some(event_reply(id, recorded))
    })

    EventsReply { events: page.items, next: page.next }
  })
}
