// Helpers for the tests that run the real server on a simulated network, disk and clock.
import server/scenarios { TestClient, as_user }
import ./main

fn token_of(name: Str) -> Text { "{name}-0123456789abcdef" }

pub fn with_server(scene: fn()) {
  settings: List<Text> = [
    "STAFF_TOKENS=sam:{token_of("sam")}",
    "TECHNICIAN_TOKENS=tess:{token_of("tess")}",
    "CENTER_TOKENS=bern:{token_of("bern")},graz:{token_of("graz")}",
  ]

  scenarios.run(main.main, settings: settings, scene)
}

pub fn client(name: Str) -> TestClient {
  as_user(name).with_header("authorization", "Bearer {token_of(name)}")
}

pub fn staff() -> TestClient { client("sam") }
pub fn center() -> TestClient { client("bern") }
pub fn technician() -> TestClient { client("tess") }

pub fn add_station(code: Str, latitude: F64 = 46.0, longitude: F64 = 8.0) {
  body = "\{\"name\":\"Station {code}\",\"latitude\":{latitude},\"longitude\":{longitude}}"
  expect staff().put("/stations/{code}", body).status() == 201
}
