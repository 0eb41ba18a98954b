// Helpers for the tests that run the real server on a simulated network, disk and clock.
import server/scenarios { TestClient, as_user }
import ./main

fn token_of(name: Str) -> Text { "{name}-0123456789abcdef" }

pub fn with_server(scene: fn()) {
  scenarios.run(main.main, settings: ["STAFF_TOKENS=sam:{token_of("sam")}"], scene)
}

pub fn client(name: Str) -> TestClient {
  as_user(name).with_header("authorization", "Bearer {token_of(name)}")
}

pub fn staff() -> TestClient { client("sam") }

pub fn add_station(code: Str, latitude: F64 = 46.0, longitude: F64 = 8.0) {
  body = "\{\"name\":\"Station {code}\",\"latitude\":{latitude},\"longitude\":{longitude}}"
  expect staff().put("/stations/{code}", body).status() == 201
}
