// Follows a station that several centers post, from their days to what a surveyor is told.
import server/scenarios { anonymous }
import ./geodesy/series { Sample }
import ./geodesy/synthetic { exact, mm, shifted, start, true_rate }
import ./scenes { client, is_about, record_earthquake, with_server }
import ./steady_station {
  day_of, expect_doubt, expect_true_ground, has_no_jump, has_step, has_true_rate, is_true, post,
  solved, steady, steps_of, warnings_on,
}

with scenarios

// From 2020 through 2024, with motion on all three axes and a bias of `east` millimeters.
fn five_years(east: F64 = 0.0) -> List<Sample> { shifted(exact(1_827), mm(east), 0) }

test "coordinates stay as they were when a newer center comes to have the most days" {
  with_server(() => {
    post(five_years(), through: "2022-06-30")
    post(five_years(east: 30.0), from: "2022-01-01", through: "2023-12-31", center: "graz")
    _ = solved()
    expect is_true("2021-01-01", five_years())

    post(five_years(east: 30.0), from: "2024-01-01", center: "graz")
    expect solved().int_at("steps.size") == 0
    expect is_true("2021-01-01", five_years())
  })
}

test "a handover between centers is a step, and not motion" {
  with_server(() => {
    post(five_years(), through: "2022-06-30")
    post(five_years(east: 3.0), from: "2022-07-01", center: "graz")
    station = solved()
    expect has_true_rate(station, true_rate)
    expect steps_of(station) == ["handover 2022-07-01"]
    expect is_about(station, "steps.0.size_mm.east", 3.0, 1.0)
    expect station.json_at("steps.0.is_ground_movement") == "false"
    expect station.int_at("steps.0.events.size") == 0 and station.int_at("days.used_count") == 1_827
    expect is_true("2024-12-31", five_years())
      and is_true("2024-12-31", five_years(east: 3.0), "measured")
    for date in ["2022-06-30", "2022-07-01", "2024-12-31"] { expect warnings_on(date) == "[]" }
    expect has_no_jump()
    expect anonymous().get("/events").int_at("events.size") == 0
  })
}

test "a handover that's too small to find as a jump doesn't reach the rate" {
  with_server(() => {
    post(five_years(), through: "2022-06-30")
    post(five_years(east: 1.5), from: "2022-07-01", center: "graz")
    expect has_true_rate(solved(), true_rate)
  })
}

test "nine shared days take the reference's positions, and a tenth leaves no handover" {
  with_server(() => {
    post(five_years(), through: "2022-07-09")
    post(five_years(east: 30.0), from: "2022-07-01", center: "graz")
    nine = solved()
    expect steps_of(nine) == ["handover 2022-07-10"]
    expect is_about(nine, "steps.0.size_mm.east", 30.0, 2.0)
    expect nine.int_at("days.used_count") == 1_827
      and is_true("2022-07-09", five_years(), "measured")
    expect has_true_rate(nine, true_rate) and is_true("2024-12-31", five_years())

    post(five_years(), from: "2022-07-10", through: "2022-07-10")
    ten = solved()
    expect steps_of(ten).is_empty()
      and has_true_rate(ten, true_rate)
      and is_true("2024-12-31", five_years())
  })
}

test "a handover on an earthquake's day isn't counted as ground movement" {
  with_server(() => {
    post(five_years(), through: "2022-06-30")
    post(five_years(east: 30.0), from: "2022-07-01", center: "graz")
    _ = record_earthquake("2022-07-01")
    expect steps_of(solved()) == ["equipment_and_earthquake 2022-07-01"]
    expect is_true("2024-12-31", five_years())
    expect warnings_on("2024-12-31") == `["after_doubtful_step"]`
  })
}

test "a center that fills 30 days gets a handover at each end, and one that fills 29 gets none" {
  with_server(() => {
    post(five_years(), through: "2022-06-30")
    post(five_years(east: 0.5), from: "2022-07-01", through: "2022-07-30", center: "graz")
    post(five_years(), from: "2022-07-31")
    expect steps_of(solved()) == ["handover 2022-07-01", "handover 2022-07-31"]

    last_day = "/stations/ZIMM/positions?from=2022-07-30&through=2022-07-30"
    expect client("graz").delete(last_day).status() == 200
    post(five_years(), from: "2022-07-30", through: "2022-07-30")
    expect steps_of(solved()).is_empty()
  })
}

// The tests from here on follow a station that several centers post from 2014 through 2024, of
// which one shifts in 2017.

test "dates before one center's shift follow the reference, whichever center it is" {
  (shifter, east, bias) =
    each(("graz", 30.0, 0.0), ("graz", 1_500.0, 0.0), ("bern", 30.0, 0.0), ("graz", 30.0, 8.0))
  moved = shifted(steady(), mm(east), day_of("2017-01-01") - start)
  (bern, graz) = if shifter == "bern" { (moved, steady()) } else { (steady(), moved) }
  with_server(() => {
    post(bern)
    post(shifted(graz, mm(bias), day_of("2014-01-01") - start), center: "graz")
    expect has_true_rate(solved())
    expect_true_ground("2015-01-01", steady())
    expect is_true("2015-01-01", steady(), "measured")
    expect is_true("2024-12-31", steady()) or warnings_on("2024-12-31") == `["after_doubtful_step"]`
  })
}

// Three centers post it, and `shifter` alone is 30 mm further east from 2017 on.
fn post_with_shift(shifter: Str) {
  moved = shifted(steady(), mm(30.0), day_of("2017-01-01") - start)
  for center in ["bern", "graz", "oslo"] {
    post(if center == shifter { moved } else { steady() }, center: center)
  }
}

test "the reference's early shift is a jump, though two other centers disagree with it" {
  with_server(() => {
    post_with_shift("bern")
    found = solved()
    expect steps_of(found) == ["unexplained 2017-01-01"] and has_true_rate(found)
    expect has_step(found, 0, "unexplained", mm(30.0))
    expect_true_ground("2015-01-01", steady())
    expect_doubt("2024-12-31", steady(), 30.0)
  })
}

test "a third center's early shift makes no step" {
  with_server(() => {
    post_with_shift("oslo")
    expect steps_of(solved()).is_empty()
    for date in ["2015-01-01", "2024-12-31"] { expect_true_ground(date, steady()) }
  })
}
