import server/scenarios { anonymous, power_loss }
import ./geodesy/synthetic { exact, mm, noisy, shifted, start, truth }
import ./scenes {
  add_station, center, change_antenna, draft, is_about, position_on, post_record, published,
  record_earthquake, replies_of, staff, technician, with_server,
}

with scenarios

// Nearly four years, with a new antenna on 2021-02-04 and an earthquake on 2021-12-01.
fn post_eventful_station() {
  add_station("ZIMM")
  post_record("ZIMM", shifted(shifted(exact(1_400), mm(0.0, 0.0, 40.0), 400), mm(-90.0), 700))
  _ = change_antenna("ZIMM", start + 400)
  _ = record_earthquake("2021-12-01", latitude: 46.1)
}

test "a surveyor gets a station's rate, seasons, steps and position" {
  with_server(() => {
    post_eventful_station()
    _ = published()
    station = anonymous().get("/solutions/current/stations/ZIMM")
    expect is_about(station, "rate.mm_per_year.east", 20.0, 0.01)
    expect is_about(station, "rate.mm_per_year.height", -2.0, 0.01)
    expect is_about(station, "seasons.yearly_mm.height", 5.0, 0.01)
    expect is_about(station, "seasons.half_yearly_mm.height", 1.0, 0.01)
    expect station.text_at("steps.0.cause") == "equipment"
      and station.json_at("steps.0.is_ground_movement") == "false"
    expect station.text_at("steps.1.date") == "2021-12-01"
      and station.json_at("steps.1.is_ground_movement") == "true"
    expect is_about(station, "steps.1.size_mm.east", -90.0, 0.01)

    (at, expected) = (position_on("2024-01-01"), truth(start + 1_461).times(0.001))
    expect is_about(at, "ground.position_m.east", expected.east - 0.09, 2e-5)
    expect is_about(at, "ground.position_m.north", expected.north, 2e-5)
    expect is_about(at, "ground.position_m.height", expected.height, 2e-5)
    expect is_about(at, "measured.position_m.height", expected.height + 0.04, 2e-5)
    expect at.json_at("warnings") == `["outside_record"]`
    for date in ["0000-01-01", "9999-12-31"] { expect position_on(date).status() == 200 }
  })
}

test "an antenna change that two centers see differently doesn't move the ground" {
  with_server(() => {
    add_station("ZIMM")
    post_record("ZIMM", shifted(exact(1_400), mm(0.0, 0.0, 40.0), 700))
    post_record("ZIMM", shifted(exact(1_400), mm(0.0, 0.0, 44.0), 700)[350..1_050], from: "graz")
    _ = change_antenna("ZIMM", start + 700)
    _ = published()
    station = anonymous().get("/solutions/current/stations/ZIMM")
    expect is_about(station, "rate.mm_per_year.height", -2.0, 0.01)
    height = truth(start + 1_461).height * 0.001
    expect is_about(position_on("2024-01-01"), "ground.position_m.height", height, 2e-5)
  })
}

test "a short record has a position, and no rate" {
  with_server(() => {
    for (code, length) in [("LONG", 913), ("NEW", 912), ("ONE", 1)] {
      add_station(code)
      post_record(code, exact(length))
    }

    _ = published()
    rates = anonymous().get("/solutions/current/rates")
    expect is_about(rates, "stations.0.rate.mm_per_year.north", 15.0, 0.01)
    expect rates.json_at("stations.1") == `{"station":"NEW","rate":null}`
    new = anonymous().get("/solutions/current/stations/NEW")
    expect new.json_at("seasons") == "null" and new.text_at("no_rate_reason") == "record_too_short"
    expect position_on("2020-01-01", "ONE").json_at("warnings") == `["no_rate"]`
  })
}

test "two short visits three years apart get no rate" {
  with_server(() => {
    add_station("ZIMM")
    record = exact(1_300)
    post_record("ZIMM", record[..200] + record[1_100..])
    _ = published()
    station = anonymous().get("/solutions/current/stations/ZIMM")
    expect station.int_at("days.used_count") == 400 and station.json_at("rate") == "null"
    expect station.text_at("no_rate_reason") == "record_too_short"
    expect anonymous().get("/solutions/current/rates").json_at("stations.0.rate") == "null"
  })
}

test "a solution lists the days that it used from every center, and why it left others out" {
  with_server(() => {
    add_station("ZIMM")
    samples = shifted(noisy(exact(100), 1), mm(300.0), 9, 10)
    post_record("ZIMM", samples[..60])
    post_record("ZIMM", samples[40..70] + samples[80..], from: "graz")
    _ = change_antenna("ZIMM", start + 31)
    station = anonymous().get("/solutions/{published()}/stations/ZIMM")
    expect station.json_at("centers") == `["bern","graz"]`
    expect station.int_at("days.used_count") == 88
    expect station.json_at("days.used")
      == `[{"from":"2020-01-01","through":"2020-01-09"},`
        + `{"from":"2020-01-11","through":"2020-01-31"},{"from":"2020-02-02","through":"2020-03-10"},`
        + `{"from":"2020-03-21","through":"2020-04-09"}]`
    expect station.json_at("days.outliers") == `[{"from":"2020-01-10","through":"2020-01-10"}]`
    expect station.json_at("days.event_days") == `[{"from":"2020-02-01","through":"2020-02-01"}]`
  })
}

test "a published solution's answers outlast every later change, and a power failure" {
  with_server(() => {
    post_eventful_station()
    id = published()
    (summary, first) = (anonymous().get("/solutions/{id}"), replies_of(id))
    expect summary.status() == 200

    post_record("ZIMM", noisy(exact(1_600), 2))
    expect center().delete("/stations/ZIMM/positions?from=2020-01-01&through=2020-06-30").status()
      == 200
    event_id = anonymous().get("/events").text_at("events.0.id")
    expect technician().delete("/events/{event_id}").status() == 204
    _ = change_antenna("ZIMM", start + 1_200)
    expect staff().put("/stations/ZIMM", `{"name":"Z","latitude":1,"longitude":1}`).status() == 200
    newer = published()
    expect position_on("2021-06-01").text_at("solution") == newer
    expect anonymous().get("/solutions/{id}").body == summary.body and replies_of(id) == first

    power_loss()
    scenarios.start([])
    expect anonymous().get("/solutions/{id}").body == summary.body and replies_of(id) == first
  })
}

test "a draft's results are for staff, and a station without a usable day has no position" {
  with_server(() => {
    for code in ["ZIMM", "NONE"] { add_station(code) }
    post_record("ZIMM", exact(1))
    _ = change_antenna("ZIMM", start)
    id = draft()
    for path in ["rates", "stations/ZIMM", "stations/ZIMM/position?date=2020-01-01"] {
      expect technician().get("/solutions/{id}/{path}").status() == 404
    }

    expect staff().get("/solutions/{id}/stations/ZIMM").int_at("days.used_count") == 0
    expect staff().get("/solutions/{id}/stations/ZIMM/position?date=2020-01-01").text_at("error")
      == "no_usable_days"
    expect staff().get("/solutions/{id}/stations/NONE").status() == 404
  })
}
