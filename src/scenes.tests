// Helpers for the tests that run the real server on a simulated network, disk and clock.
import json
import server/scenarios { Reply, TestClient, anonymous, as_user, becomes_true }
import ./geodesy/series { Sample }
import ./main
import ./replies { date_of }

fn token_of(name: Str) -> Text { "{name}-0123456789abcdef" }

pub fn with_server(scene: fn()) { with_saved_server([], scene) }

// The server's disk starts with `files`, each a path and its bytes.
pub fn with_saved_server(files: [(Str, [u8])], scene: fn()) {
  settings: List<Text> = [
    "STAFF_TOKENS=sam:{token_of("sam")}",
    "TECHNICIAN_TOKENS=tess:{token_of("tess")}",
    "CENTER_TOKENS=bern:{token_of("bern")},graz:{token_of("graz")},oslo:{token_of("oslo")}",
  ]

  scenarios.run(main.main, settings: settings, files: files, scene)
}

pub fn client(name: Str) -> TestClient {
  as_user(name).with_header("authorization", "Bearer {token_of(name)}")
}

pub fn staff() -> TestClient { client("sam") }
pub fn center() -> TestClient { client("bern") }
pub fn technician() -> TestClient { client("tess") }

pub fn add_station(code: Str, latitude: F64 = 46.0, longitude: F64 = 8.0) {
  body = "\{\"name\":\"Station {code}\",\"latitude\":{latitude},\"longitude\":{longitude}}"
  expect staff().put("/stations/{code}", body).status() == 201
}

pub fn post_record(code: Str, samples: [Sample], from: Str = "bern") {
  items = samples.map(it => {
    meters = it.position.times(0.001)
    json.object()
      .put("station", code)
      .put("date", "{date_of(it.day)}")
      .put("east", meters.east)
      .put("north", meters.north)
      .put("height", meters.height)
      .finish()
  })

  expect client(from).post("/positions", `{"positions":[` + items.join(",") + "]}").status() == 200
}

// Returns the event's id.
pub fn change_antenna(code: Str, day: Int) -> Text {
  body =
    json.object().put("station", code).put("date", "{date_of(day)}").put("equipment", "antenna")
  technician().post("/equipment-changes", body.finish()).text_at("id")
}

// Its longitude is that of `add_station`'s stations.
pub fn earthquake_json(
  date: Str,
  magnitude: F64 = 6.0,
  latitude: F64 = 46.0,
  radius_km: F64? = none,
) -> Text {
  var body = json.object()
    .put("date", date)
    .put("latitude", latitude)
    .put("longitude", 8)
    .put("magnitude", magnitude)
  if radius_km is some(km) { body = body.put("radius_km", km) }
  body.finish()
}

// Returns the event's id.
pub fn record_earthquake(
  date: Str,
  magnitude: F64 = 6.0,
  latitude: F64 = 46.0,
  radius_km: F64? = none,
) -> Text {
  reply = technician().post("/earthquakes", earthquake_json(date, magnitude, latitude, radius_km))
  expect reply.status() == 201
  reply.text_at("id")
}

// Confirms that the ground moved, and returns the event's id.
pub fn confirm(code: Str, date: Str, through: Str? = none) -> Text {
  var body = json.object().put("station", code).put("date", date)
  if through is some(last) { body = body.put("through", last) }
  technician().post("/ground-movements", body.finish()).text_at("id")
}

pub fn mark_creep(id: Str, body: Str = `{}`) -> Reply {
  technician().put("/earthquakes/{id}/creep", body)
}

pub fn unmark_creep(id: Str) -> Reply { technician().delete("/earthquakes/{id}/creep") }

pub fn status_of(id: Str) -> Text { staff().get("/solutions/{id}").text_at("status") }

// Returns the solution's id, once it has been computed.
pub fn draft() -> Text {
  id = staff().post("/solutions", `{"title":"Test"}`).text_at("id")
  expect becomes_true(1m, () => status_of(id) == "draft")
  id
}

pub fn published() -> Text {
  id = draft()
  expect staff().post("/solutions/{id}/publish", "").status() == 200
  id
}

pub fn is_about(reply: Reply, path: Str, expected: F64, tolerance: F64) -> Bool {
  reply.json_at(path).to_float() is some(value) and (value - expected).abs() <= tolerance
}

pub fn position_on(date: Str, code: Str = "ZIMM") -> Reply {
  anonymous().get("/solutions/current/stations/{code}/position?date={date}")
}

// They lie before, in and after the scenes' records, and close around 2020-01-01.
const sampled_dates: [Str] = [
  "2009-06-01", "2019-12-27", "2019-12-31", "2020-01-01", "2020-01-05", "2020-01-06", "2021-06-01",
  "2024-12-31", "2030-01-01",
]

// A published solution's rates, its part for ZIMM, and ZIMM's position on each of `dates`. Its id
// is masked, so that two solutions' replies can be compared.
pub fn replies_of(id: Str, dates: [Str] = sampled_dates) -> List<Text> {
  paths = ["rates", "stations/ZIMM"] + dates.map(date => "stations/ZIMM/position?date={date}")
  paths.map(path => {
    reply = anonymous().get("/solutions/{id}/{path}")
    expect reply.status() == 200
    reply.body.replace(id, "ID")
  })
}
