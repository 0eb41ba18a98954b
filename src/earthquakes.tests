// Follows a station that creeps after an earthquake, from its days to what a surveyor is told. It's
// posted from 2014 through 2024, and moves 20 mm a year east, with 1 mm of daily noise. On
// 2020-01-01 it moves 500 mm east, and then creeps east with a size of 100 mm and a pace of 30
// days.
import server/scenarios { Reply, kill }
import ./geodesy/enu { Enu }
import ./geodesy/series { Sample }
import ./geodesy/synthetic { crept, mm, shifted, start }
import ./scenes {
  change_antenna, is_about, mark_creep, position_on, post_record, published, record_earthquake,
  replies_of, staff, unmark_creep, with_server,
}
import ./steady_station {
  day_of, expect_true_ground, has_no_jump, has_step, has_true_rate, is_near, is_true, post, solved,
  station, steady, warnings_on,
}

with scenarios

fn creeping() -> List<Sample> { crept(shifted(steady(), mm(500.0), 0), mm(100.0), 30.0, 0) }

// It reaches over 900 km.
fn large_earthquake(date: Str = "2020-01-01") -> Text { record_earthquake(date, magnitude: 7.5) }

fn marked_earthquake(date: Str = "2020-01-01", body: Str = `{}`) -> Text {
  id = large_earthquake(date)
  expect mark_creep(id, body).status() == 200
  id
}

fn has_creep(found: Reply, k: Int, date: Str, size: Enu, pace: F64) -> Bool {
  found.text_at("creep.{k}.date") == date
    and is_near(found, "creep.{k}.size_mm", size, 2.0)
    and is_about(found, "creep.{k}.pace_days", pace, pace / 10.0)
}

fn has_true_creep(found: Reply) -> Bool {
  found.int_at("creep.size") == 1 and has_creep(found, 0, "2020-01-01", mm(100.0), 30.0)
}

// Before the earthquake, just after it, at the record's end and a year beyond.
fn expect_true_throughout(real: [Sample]) {
  for date in ["2019-12-27", "2020-01-06", "2024-12-31"] { expect_true_ground(date, real) }
  expect is_true("2025-12-31", real) and warnings_on("2025-12-31") == `["outside_record"]`
}

test "creep is fitted, and reaches neither the rate nor the review" {
  with_server(() => {
    post(creeping())
    id = marked_earthquake()
    found = solved()
    expect has_true_rate(found) and has_true_creep(found) and has_no_jump()
    expect found.int_at("steps.size") == 1 and has_step(found, 0, "earthquake", mm(500.0))
    expect found.json_at("creep.0.event_ids") == "[\"{id}\"]"
    expect is_near(found, "creep.0.sigma_mm", mm(0.25, 0.25, 0.25), 0.2)
    expect found.json_at("days.used.1") == `{"from":"2020-01-02","through":"2024-12-31"}`
    expect_true_throughout(creeping())
  })
}

test "marking an earthquake that moved nothing does no harm" {
  with_server(() => {
    post(steady())
    _ = marked_earthquake()
    found = solved()
    expect has_true_rate(found) and is_near(found, "creep.0.size_mm", enu.zero, 1.0)
    expect_true_throughout(steady())
  })
}

test "an antenna change amid creep moves only what's measured, however large it is" {
  with_server(() => {
    day = day_of("2020-03-01")
    post(shifted(creeping(), mm(40.0), day - start))
    _ = (marked_earthquake(), change_antenna("ZIMM", day))
    found = solved()
    expect has_step(found, 1, "equipment", mm(40.0))
    expect has_true_rate(found) and has_true_creep(found) and is_true("2024-12-31", creeping())
    expect is_true("2024-12-31", shifted(creeping(), mm(40.0), 0), "measured")

    post(shifted(creeping(), mm(4_000.0), day - start), code: "LARGE")
    _ = (change_antenna("LARGE", day), published())
    expect has_step(station("LARGE"), 1, "equipment", mm(4_000.0))
    expect position_on("2024-12-31", "LARGE").json_at("ground")
      == position_on("2024-12-31").json_at("ground")
  })
}

test "creep counts even if its earthquake's step can't" {
  with_server(() => {
    post(shifted(creeping(), mm(40.0), 0))
    _ = (marked_earthquake(), change_antenna("ZIMM", start))
    found = solved()
    expect found.int_at("steps.size") == 1
      and has_step(found, 0, "equipment_and_earthquake", mm(540.0))
    expect has_true_creep(found) and is_true("2024-12-31", crept(steady(), mm(100.0), 30.0, 0))
    expect warnings_on("2024-12-31") == `["after_doubtful_step"]`
  })
}

test "a record that begins just after the earthquake has its creep and its rate" {
  with_server(() => {
    post(creeping(), from: "2020-01-10")
    _ = marked_earthquake()
    found = solved()
    expect found.int_at("steps.size") == 0 and has_true_creep(found) and has_true_rate(found)
  })
}

test "a record that begins years after it has no rate, and is held at its end" {
  with_server(() => {
    post(creeping(), from: "2022-06-01")
    _ = marked_earthquake()
    found = solved()
    expect found.json_at("rate") == "null"
      and found.text_at("no_rate_reason") == "tangled_with_creep"
    expect is_true("2024-12-31", creeping()) and warnings_on("2024-12-31") == `["no_rate"]`
    expect position_on("2025-12-31").json_at("ground.position_m")
      == position_on("2024-12-31").json_at("ground.position_m")
  })
}

test "creep takes 30 days to fit, and is warned of until then" {
  with_server(() => {
    post(creeping(), through: "2020-01-30")
    _ = marked_earthquake()
    expect not solved().contains("creep")
    for date in ["2020-01-01", "2020-01-30"] {
      expect warnings_on(date).contains("unmeasured_creep")
    }

    expect warnings_on("2019-12-31") == "[]"

    post_record("ZIMM", creeping().filter(it => it.day == day_of("2020-01-31")))
    expect solved().int_at("creep.size") == 1 and is_true("2020-01-31", creeping())
    expect warnings_on("2020-01-01") == `["during_step"]` and warnings_on("2020-01-31") == "[]"
  })
}

test "two earthquakes' creeps add up" {
  with_server(() => {
    later = day_of("2022-01-01") - start
    real = crept(shifted(creeping(), mm(0.0, 200.0), later), mm(0.0, 40.0), 100.0, later)
    post(real)
    _ = (marked_earthquake("2022-01-01"), marked_earthquake())
    found = solved()
    expect found.int_at("creep.size") == 2 and has_true_rate(found)
    expect has_creep(found, 0, "2020-01-01", mm(100.0), 30.0)
    expect has_creep(found, 1, "2022-01-01", mm(0.0, 40.0), 100.0)
    expect is_true("2022-07-01", real) and is_true("2024-12-31", real)
  })
}

test "a foreshock's creep is warned of until the main one's begins" {
  with_server(() => {
    post(creeping())
    _ = (marked_earthquake(), marked_earthquake("2019-12-22"))
    expect has_true_creep(solved())
    expect warnings_on("2019-12-25") == `["unmeasured_creep"]` and warnings_on("2020-01-06") == "[]"
  })
}

test "one date's creeps count as one, which names the earthquakes whose creep reaches" {
  with_server(() => {
    post(creeping(), latitude: 46.5)
    ids = [marked_earthquake(), marked_earthquake(body: `{"radius_km":56}`)]
    _ = (large_earthquake(), marked_earthquake(body: `{"radius_km":55}`))
    found = solved()
    expect has_true_creep(found)
      and found.json_at("creep.0.event_ids") == "[\"{ids[0]}\",\"{ids[1]}\"]"
  })
}

test "creep that most stations share isn't wobble, and doesn't reach those beyond its radius" {
  with_server(() => {
    for s in 0..6 { post(creeping(), code: "S{s}", seed: s) }
    for s in 6..8 { post(steady(), code: "S{s}", latitude: 48.97, seed: s) }
    _ = (marked_earthquake(body: `{"radius_km":100}`), published())
    expect has_no_jump()
    expect staff().get("/solutions/current/review").int_at("unlike_neighbors.size") == 0
    for s in 0..8 {
      found = station("S{s}")
      expect has_true_rate(found) and found.int_at("steps.size") == 1
      expect if s < 6 {
        has_true_creep(found)
      } else {
        has_step(found, 0, "earthquake", enu.zero) and not found.contains("creep")
      }
    }
  })
}

test "a published solution's replies outlast marking, unmarking and a restart" {
  with_server(() => {
    post(creeping())
    quake = large_earthquake()
    before = published()
    without_creep = replies_of(before)
    expect mark_creep(quake).status() == 200
    after = published()
    with_creep = replies_of(after)
    expect replies_of(before) == without_creep

    expect unmark_creep(quake).status() == 204
    kill()
    scenarios.start([])
    expect replies_of(before) == without_creep and replies_of(after) == with_creep
    expect with_creep[1].contains(`"creep":`) and not without_creep.any(it => it.contains("creep"))

    // Unmarking leaves no trace in the next solution.
    expect replies_of(published()) == without_creep
  })
}
