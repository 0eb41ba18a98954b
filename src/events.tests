import tasks
import server/scenarios { anonymous, kill }
import ./geodesy/synthetic { start }
import ./replies { date_of }
import ./scenes {
  add_station, center, confirm, earthquake_json, mark_creep, record_earthquake, staff, technician,
  unmark_creep, with_server,
}

with scenarios

const new_antenna = `{"station":"ZIMM","date":"2024-05-06","equipment":"antenna","note":"TRM59800"}`

fn count_at(code: Str) -> Int {
  anonymous().get("/events?station={code}").int_at("events.size")
}

test "an equipment change belongs to one station, until it's withdrawn" {
  with_server(() => {
    for code in ["ZIMM", "WAB2"] { add_station(code) }
    id = technician().post("/equipment-changes", new_antenna).text_at("id")
    expect anonymous().get("/events").text_at("events.0.note") == "TRM59800"
    expect count_at("ZIMM") == 1 and count_at("WAB2") == 0
    expect technician().delete("/events/{id}").status() == 204
    expect technician().delete("/events/{id}").status() == 404
    expect count_at("ZIMM") == 0
  })
}

test "a magnitude 6 earthquake reaches 162 km, unless it's given a radius" {
  with_server(() => {
    add_station("NEAR", latitude: 47.45)
    add_station("FAR", latitude: 47.47)
    _ = record_earthquake("2024-06-01", magnitude: 6.0)
    expect count_at("NEAR") == 1 and count_at("FAR") == 0
    wider = earthquake_json("2024-06-01", magnitude: 6.0, radius_km: 170.0)
    expect staff().post("/earthquakes", wider).status() == 201
    expect count_at("NEAR") == 2 and count_at("FAR") == 1
  })
}

test "an event needs a known station, a past date and a technician" {
  with_server(() => {
    expect technician().post("/equipment-changes", new_antenna).text_at("error")
      == "unknown_station"
    expect technician().post("/earthquakes", earthquake_json("2042-06-01")).text_at("error")
      == "bad_date"
    expect center().post("/earthquakes", earthquake_json("2024-06-01")).status() == 403
    expect anonymous().post("/earthquakes", earthquake_json("2024-06-01")).status() == 401
    expect technician().put("/stations/ZIMM", `{"name":"Z","latitude":1,"longitude":1}`).status()
      == 403
    expect anonymous().get("/events").int_at("events.size") == 0
  })
}

test "events are listed 500 to a page, as they were recorded, whatever their dates" {
  with_server(() => {
    ids = List.filled_by(501, k => record_earthquake("{date_of(start - k)}"))
    first = json.decode<EventsReply>(anonymous().get("/events").body)
    expect first.events.map(it => it.id) == ids[..500]

    cursor = first.next else panic("there's another page")
    last = json.decode<EventsReply>(anonymous().get("/events?cursor={cursor}").body)
    expect last.events.map(it => it.id) == ids[500..] and last.next is none
  })
}

const slide = `{"station":"ZIMM","date":"2024-05-06","through":"2024-07-01","note":"Landslide"}`

test "a confirmation belongs to one station, and outlasts a restart, until it's withdrawn" {
  with_server(() => {
    for code in ["ZIMM", "WAB2"] { add_station(code) }
    recorded = scenes.client(each("tess", "sam")).post("/ground-movements", slide)
    id = recorded.text_at("id")
    expect recorded.status() == 201
    expect recorded.body
      == "\{\"id\":\"{id}\","
        + `"kind":"ground_movement","date":"2024-05-06","through":"2024-07-01",`
        + `"station":"ZIMM","note":"Landslide"}`

    kill()
    scenarios.start([])
    expect anonymous().get("/events?station=ZIMM").json_at("events.0") == recorded.body
    expect count_at("ZIMM") == 1 and count_at("WAB2") == 0
    expect center().delete("/events/{id}").status() == 403
    expect technician().delete("/events/{id}").status() == 204
    expect count_at("ZIMM") == 0
  })
}

// The scene's today is 2027-03-01.
test "a confirmation needs a known station, past dates in order and a technician" {
  with_server(() => {
    add_station("ZIMM")
    expect anonymous().post("/ground-movements", slide).status() == 401
    expect center().post("/ground-movements", slide).status() == 403
    for (good, bad, code, field) in [
      ("ZIMM", "WAB2", "unknown_station", "station"),
      ("2024-07-01", "2024-05-05", "bad_date", "through"),
      ("2024-07-01", "2027-03-02", "bad_date", "through"),
      ("2024-05-06", "1980-01-05", "bad_date", "date"),
      ("2024-05-06", "2027-03-02", "bad_date", "date"),
    ] {
      refused = technician().post("/ground-movements", slide.replace(good, bad))
      expect refused.status() == 400
      expect refused.text_at("error") == code and refused.text_at("field") == field
    }

    expect count_at("ZIMM") == 0
    _ = (confirm("ZIMM", "1980-01-06", "2027-03-01"), confirm("ZIMM", "2024-05-06"))
    expect anonymous().get("/events").text_at("events.1.through") == "2024-05-06"
  })
}

fn new_quake() -> Text { record_earthquake("2024-06-01", radius_km: 200.0) }

fn listed_events() -> Text { copy anonymous().get("/events").body }

test "an earthquake is marked as creeping, within its own radius, until it's unmarked" {
  with_server(() => {
    id = new_quake()
    unmarked = listed_events()
    expect not unmarked.contains("creep")
    expect anonymous().put("/earthquakes/{id}/creep", `{}`).status() == 401
    expect center().put("/earthquakes/{id}/creep", `{}`).status() == 403
    for radius in [201, -1] {
      expect mark_creep(id, "\{\"radius_km\":{radius}}").status() == 400
    }

    expect listed_events() == unmarked

    expect staff().put("/earthquakes/{id}/creep", `{"radius_km":50}`).int_at("creep_radius_km")
      == 50
    marked = mark_creep(id, each(`{}`, ""))
    expect marked.status() == 200 and marked.int_at("creep_radius_km") == 200
    kill()
    scenarios.start([])
    expect anonymous().get("/events").json_at("events.0") == marked.body

    expect anonymous().delete("/earthquakes/{id}/creep").status() == 401
    expect center().delete("/earthquakes/{id}/creep").status() == 403
    expect unmark_creep(id).status() == 204
    expect unmark_creep(id).status() == 404
    expect listed_events() == unmarked
  })
}

test "only an earthquake can be marked or unmarked" {
  with_server(() => {
    add_station("ZIMM")
    antenna = technician().post("/equipment-changes", new_antenna).text_at("id")
    for id in [antenna, confirm("ZIMM", "2024-05-06"), "unknown"] {
      expect mark_creep(id).status() == 404 and unmark_creep(id).status() == 404
    }
  })
}

test "at most 20 are marked at once" {
  with_server(() => {
    ids = List.filled_by(23, _ => new_quake())
    for id in ids[..20] { expect mark_creep(id).status() == 200 }
    expect mark_creep(ids[20]).status() == 409
    expect mark_creep(ids[0], `{"radius_km":200}`).status() == 200

    expect technician().delete("/events/{ids[0]}").status() == 204
    expect mark_creep(ids[20]).status() == 200 and mark_creep(ids[21]).status() == 409
    expect unmark_creep(ids[1]).status() == 204
    expect mark_creep(ids[21]).status() == 200 and mark_creep(ids[22]).status() == 409
  })
}

test "of three who mark the twentieth at once, one succeeds" {
  with_server(() => {
    ids = List.filled_by(22, _ => new_quake())
    for id in ids[3..] { expect mark_creep(id).status() == 200 }
    statuses = simulate(only: [], () => tasks.map_index(3, i => mark_creep(ids[i]).status()))
    expect statuses.sorted() == [200, 409, 409]
  })
}
