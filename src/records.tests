// Follows five years of one station's days, from its centers to what a surveyor is told. It moves
// 20 mm a year east, with 1 mm of daily noise.
import time { Date }
import server/scenarios { Reply, anonymous }
import ./geodesy/series { Day, Sample }
import ./geodesy/synthetic { exact, mm, noisy, shifted, truth }
import ./scenes { add_station, is_about, position_on, post_record, published, with_server }

with scenarios

fn day_of(date: Str) -> Day { (Date.parse(date) else panic("it's a date")).day_number() }

// Each center has noise of its own, and is `east` millimeters off. Both dates are included.
fn post(center: Str, from: Str, through: Str, east: F64 = 0.0) {
  all = shifted(
    noisy(exact(1_827), if center == "bern" { 1 } else { 2 }, flicker: 0.0),
    mm(east),
    0,
  )
  post_record("ZIMM", all.filter(it => day_of(from) <= it.day <= day_of(through)), from: center)
}

// Publishes a solution, and returns the station's part of it.
fn solved() -> Reply { anonymous().get("/solutions/{published()}/stations/ZIMM") }

// Whether the `ground` or `measured` position is within 2 mm of the truth plus `east`.
fn is_true(kind: Str, date: Str, east: F64 = 0.0) -> Bool {
  expected = truth(day_of(date)).east + east
  is_about(position_on(date), "{kind}.position_m.east", expected * 0.001, 0.002)
}

test "coordinates stay as they were when a newer center comes to have the most days" {
  with_server(() => {
    add_station("ZIMM")
    post("bern", "2020-01-01", "2022-06-30")
    post("graz", "2022-01-01", "2023-12-31", east: 30.0)
    _ = solved()
    expect is_true("ground", "2021-01-01")

    post("graz", "2024-01-01", "2024-12-31", east: 30.0)
    expect solved().int_at("steps.size") == 0
    expect is_true("ground", "2021-01-01")
  })
}
