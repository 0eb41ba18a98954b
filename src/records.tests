// Follows five years of one station's days, from its centers to what a surveyor is told. It moves
// on all three axes.
import server/scenarios { Reply, anonymous }
import ./geodesy/series { Sample }
import ./geodesy/synthetic { exact, mm, shifted, start, true_rate }
import ./scenes {
  add_station, change_antenna, client, is_about, position_on, post_record, record_earthquake,
  with_server,
}
import ./steady_station {
  day_of, expect_true_ground, has_no_jump, has_true_rate, is_true, post, solved, steps_of,
  warnings_on,
}

with scenarios

// From 2020 through 2024, as a center sees them whose bias is `east` millimeters.
fn five_years(east: F64 = 0.0) -> List<Sample> { shifted(exact(1_827), mm(east), 0) }

test "coordinates stay as they were when a newer center comes to have the most days" {
  with_server(() => {
    post(five_years(), through: "2022-06-30")
    post(five_years(east: 30.0), from: "2022-01-01", through: "2023-12-31", center: "graz")
    _ = solved()
    expect is_true("2021-01-01", five_years())

    post(five_years(east: 30.0), from: "2024-01-01", center: "graz")
    expect solved().int_at("steps.size") == 0
    expect is_true("2021-01-01", five_years())
  })
}

test "a handover between centers is a step, and not motion" {
  with_server(() => {
    post(five_years(), through: "2022-06-30")
    post(five_years(east: 3.0), from: "2022-07-01", center: "graz")
    station = solved()
    expect has_true_rate(station, true_rate)
    expect steps_of(station) == ["handover 2022-07-01"]
    expect is_about(station, "steps.0.size_mm.east", 3.0, 1.0)
    expect station.json_at("steps.0.is_ground_movement") == "false"
    expect station.int_at("steps.0.events.size") == 0 and station.int_at("days.used_count") == 1_827
    expect is_true("2024-12-31", five_years())
      and is_true("2024-12-31", five_years(east: 3.0), "measured")
    for date in ["2022-06-30", "2022-07-01", "2024-12-31"] { expect warnings_on(date) == "[]" }
    expect has_no_jump()
    expect anonymous().get("/events").int_at("events.size") == 0
  })
}

test "a handover that's too small to find as a jump doesn't reach the rate" {
  with_server(() => {
    post(five_years(), through: "2022-06-30")
    post(five_years(east: 1.5), from: "2022-07-01", center: "graz")
    expect has_true_rate(solved(), true_rate)
  })
}

test "nine shared days take the reference's positions, and a tenth leaves no handover" {
  with_server(() => {
    post(five_years(), through: "2022-07-09")
    post(five_years(east: 30.0), from: "2022-07-01", center: "graz")
    nine = solved()
    expect steps_of(nine) == ["handover 2022-07-10"]
    expect is_about(nine, "steps.0.size_mm.east", 30.0, 2.0)
    expect nine.int_at("days.used_count") == 1_827
      and is_true("2022-07-09", five_years(), "measured")
    expect has_true_rate(nine, true_rate) and is_true("2024-12-31", five_years())

    post(five_years(), from: "2022-07-10", through: "2022-07-10")
    ten = solved()
    expect steps_of(ten).is_empty()
      and has_true_rate(ten, true_rate)
      and is_true("2024-12-31", five_years())
  })
}

test "a handover on an earthquake's day isn't counted as ground movement" {
  with_server(() => {
    post(five_years(), through: "2022-06-30")
    post(five_years(east: 30.0), from: "2022-07-01", center: "graz")
    _ = record_earthquake("2022-07-01")
    expect steps_of(solved()) == ["equipment_and_earthquake 2022-07-01"]
    expect is_true("2024-12-31", five_years())
    expect warnings_on("2024-12-31") == `["after_doubtful_step"]`
  })
}

test "a center that fills 30 days gets a handover at each end, and one that fills 29 gets none" {
  with_server(() => {
    post(five_years(), through: "2022-06-30")
    post(five_years(east: 0.5), from: "2022-07-01", through: "2022-07-30", center: "graz")
    post(five_years(), from: "2022-07-31")
    expect steps_of(solved()) == ["handover 2022-07-01", "handover 2022-07-31"]

    last_day = "/stations/ZIMM/positions?from=2022-07-30&through=2022-07-30"
    expect client("graz").delete(last_day).status() == 200
    post(five_years(), from: "2022-07-30", through: "2022-07-30")
    expect steps_of(solved()).is_empty()
  })
}

// bern posts every day, and the one on `date` is `height` millimeters too high.
fn post_with_bad_day(date: Str, height: F64) {
  offset = day_of(date) - start
  post(shifted(five_years(), mm(0.0, 0.0, height), offset, offset + 1))
}

fn has_only_outlier(station: Reply, date: Str) -> Bool {
  station.int_at("days.outliers.size") == 1
    and station.text_at("days.outliers.0.from") == date
    and station.text_at("days.outliers.0.through") == date
}

test "a day alone between an earthquake and an antenna change is left out, even if it's good" {
  height = each(500.0, 0.0)
  with_server(() => {
    post_with_bad_day("2022-07-02", height)
    _ = record_earthquake("2022-07-01")
    _ = change_antenna("ZIMM", day_of("2022-07-03"))
    station = solved()
    expect is_true("2024-12-31", five_years())
    expect warnings_on("2024-12-31") == `["after_doubtful_step"]`
    expect has_only_outlier(station, "2022-07-02")
    expect steps_of(station) == ["equipment_and_earthquake 2022-07-01"]
  })
}

test "a first day just before an antenna change is left out" {
  with_server(() => {
    post_with_bad_day("2020-01-01", 500.0)
    _ = change_antenna("ZIMM", day_of("2020-01-02"))
    station = solved()
    expect_true_ground("2024-12-31", five_years())
    expect has_only_outlier(station, "2020-01-01") and steps_of(station).is_empty()
    expect station.text_at("days.used.0.from") == "2020-01-03"
  })
}

test "a last day just after an earthquake is left out" {
  with_server(() => {
    post_with_bad_day("2024-12-31", 500.0)
    _ = record_earthquake("2024-12-30")
    station = solved()
    expect is_true("2024-12-31", five_years())
    expect warnings_on("2024-12-31") == `["outside_record","unmeasured_earthquake"]`
    expect has_only_outlier(station, "2024-12-31")
  })
}

test "README.md's example keeps its only two days, though each is alone" {
  with_server(() => {
    add_station("ZIMM")
    post_record("ZIMM", [
      Sample {
        day: day_of("2026-03-01"),
        position: mm(2_602_030_741.0, 1_191_775_032.0, 906_551.0),
      },
      Sample {
        day: day_of("2026-03-03"),
        position: mm(2_602_030_742.0, 1_191_775_031.0, 906_592.0),
      },
    ])

    _ = change_antenna("ZIMM", day_of("2026-03-02"))
    expect solved().int_at("days.used_count") == 2
    expect position_on("2026-03-03").json_at("ground.position_m.height") == "906.551"
    expect position_on("2026-03-03").json_at("measured.position_m.height") == "906.592"
  })
}
