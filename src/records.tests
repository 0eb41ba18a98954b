// Follows five years of one station's days, from its centers to what a surveyor is told. It moves
// 20 mm a year east, with about 1 mm of daily noise.
import time { Date }
import server/scenarios { Reply, anonymous }
import ./geodesy/enu { Enu }
import ./geodesy/series { Day, Sample }
import ./geodesy/synthetic { mm, noisy, shifted, start, still, truth }
import ./scenes {
  add_station, change_antenna, client, is_about, position_on, post_record, published,
  record_earthquake, staff, with_server,
}

with scenarios

fn day_of(date: Str) -> Day { (Date.parse(date) else panic("it's a date")).day_number() }

// The noise is as small in height as on the other axes.
fn five_years(seed: Int) -> List<Sample> {
  noisy(still(1_827), seed, flicker: 0.0).map(it => {
    noise = Enu { ..it.position, height: it.position.height / 3.0 }
    Sample { day: it.day, position: truth(it.day).plus(noise) }
  })
}

// Each center has noise of its own, and is `east` millimeters off. Both dates are included.
fn post(center: Str, from: Str, through: Str, east: F64 = 0.0) {
  all = shifted(five_years(if center == "bern" { 1 } else { 2 }), mm(east), 0)
  post_record("ZIMM", all.filter(it => day_of(from) <= it.day <= day_of(through)), from: center)
}

// Publishes a solution, and returns the station's part of it.
fn solved() -> Reply { anonymous().get("/solutions/{published()}/stations/ZIMM") }

// Whether the `ground` or `measured` position is within 2 mm of the truth plus `east`.
fn is_true(kind: Str, date: Str, east: F64 = 0.0) -> Bool {
  (at, expected) = (position_on(date), truth(day_of(date)).plus(mm(east)).times(0.001))
  is_about(at, "{kind}.position_m.east", expected.east, 0.002)
    and is_about(at, "{kind}.position_m.north", expected.north, 0.002)
    and is_about(at, "{kind}.position_m.height", expected.height, 0.002)
}

test "coordinates stay as they were when a newer center comes to have the most days" {
  with_server(() => {
    add_station("ZIMM")
    post("bern", "2020-01-01", "2022-06-30")
    post("graz", "2022-01-01", "2023-12-31", east: 30.0)
    _ = solved()
    expect is_true("ground", "2021-01-01")

    post("graz", "2024-01-01", "2024-12-31", east: 30.0)
    expect solved().int_at("steps.size") == 0
    expect is_true("ground", "2021-01-01")
  })
}

fn steps_of(station: Reply) -> List<Text> {
  List.filled_by(station.int_at("steps.size"), k => {
    "{station.text_at("steps.{k}.cause")} {station.text_at("steps.{k}.date")}"
  })
}

fn has_true_rate(station: Reply) -> Bool { is_about(station, "rate.mm_per_year.east", 20.0, 0.3) }

fn warnings_on(date: Str) -> Text { position_on(date).json_at("warnings") }

test "a handover between centers is a step, and not motion" {
  with_server(() => {
    add_station("ZIMM")
    post("bern", "2020-01-01", "2022-06-30")
    post("graz", "2022-07-01", "2024-12-31", east: 3.0)
    station = solved()
    expect has_true_rate(station)
    expect steps_of(station) == ["handover 2022-07-01"]
    expect is_about(station, "steps.0.size_mm.east", 3.0, 1.0)
    expect station.json_at("steps.0.is_ground_movement") == "false"
    expect station.int_at("steps.0.events.size") == 0 and station.int_at("days.used_count") == 1_827
    expect is_true("ground", "2024-12-31") and is_true("measured", "2024-12-31", east: 3.0)
    for date in ["2022-06-30", "2022-07-01", "2024-12-31"] { expect warnings_on(date) == "[]" }
    expect staff().get("/solutions/current/review").int_at("unexplained_jumps.size") == 0
    expect anonymous().get("/events").int_at("events.size") == 0
  })
}

test "a handover that's too small to find as a jump doesn't reach the rate" {
  with_server(() => {
    add_station("ZIMM")
    post("bern", "2020-01-01", "2022-06-30")
    post("graz", "2022-07-01", "2024-12-31", east: 1.5)
    expect has_true_rate(solved())
  })
}

test "nine shared days take the reference's positions, and a tenth leaves no handover" {
  with_server(() => {
    add_station("ZIMM")
    post("bern", "2020-01-01", "2022-07-09")
    post("graz", "2022-07-01", "2024-12-31", east: 30.0)
    nine = solved()
    expect steps_of(nine) == ["handover 2022-07-10"]
    expect is_about(nine, "steps.0.size_mm.east", 30.0, 2.0)
    expect nine.int_at("days.used_count") == 1_827 and is_true("measured", "2022-07-09")
    expect has_true_rate(nine) and is_true("ground", "2024-12-31")

    post("bern", "2022-07-10", "2022-07-10")
    ten = solved()
    expect steps_of(ten).is_empty() and has_true_rate(ten) and is_true("ground", "2024-12-31")
  })
}

test "a handover on an earthquake's day isn't counted as ground movement" {
  with_server(() => {
    add_station("ZIMM")
    post("bern", "2020-01-01", "2022-06-30")
    post("graz", "2022-07-01", "2024-12-31", east: 30.0)
    _ = record_earthquake("2022-07-01")
    expect steps_of(solved()) == ["equipment_and_earthquake 2022-07-01"]
    expect is_true("ground", "2024-12-31")
    expect warnings_on("2024-12-31") == `["after_doubtful_step"]`
  })
}

test "a center that fills 30 days gets a handover at each end, and one that fills 29 gets none" {
  with_server(() => {
    add_station("ZIMM")
    post("bern", "2020-01-01", "2022-06-30")
    post("graz", "2022-07-01", "2022-07-30", east: 0.5)
    post("bern", "2022-07-31", "2024-12-31")
    expect steps_of(solved()) == ["handover 2022-07-01", "handover 2022-07-31"]

    last_day = "/stations/ZIMM/positions?from=2022-07-30&through=2022-07-30"
    expect client("graz").delete(last_day).status() == 200
    post("bern", "2022-07-30", "2022-07-30")
    expect steps_of(solved()).is_empty()
  })
}

// bern posts every day, and the one on `date` is `height` millimeters too high.
fn post_with_bad_day(date: Str, height: F64) {
  add_station("ZIMM")
  offset = day_of(date) - start
  post_record("ZIMM", shifted(five_years(1), mm(0.0, 0.0, height), offset, offset + 1))
}

fn has_only_outlier(station: Reply, date: Str) -> Bool {
  station.int_at("days.outliers.size") == 1
    and station.text_at("days.outliers.0.from") == date
    and station.text_at("days.outliers.0.through") == date
}

test "a day alone between an earthquake and an antenna change is left out, even if it's good" {
  height = each(500.0, 0.0)
  with_server(() => {
    post_with_bad_day("2022-07-02", height)
    _ = record_earthquake("2022-07-01")
    _ = change_antenna("ZIMM", day_of("2022-07-03"))
    station = solved()
    expect is_true("ground", "2024-12-31")
    expect warnings_on("2024-12-31") == `["after_doubtful_step"]`
    expect has_only_outlier(station, "2022-07-02")
    expect steps_of(station) == ["equipment_and_earthquake 2022-07-01"]
  })
}

test "a first day just before an antenna change is left out" {
  with_server(() => {
    post_with_bad_day("2020-01-01", 500.0)
    _ = change_antenna("ZIMM", day_of("2020-01-02"))
    station = solved()
    expect is_true("ground", "2024-12-31") and warnings_on("2024-12-31") == "[]"
    expect has_only_outlier(station, "2020-01-01") and steps_of(station).is_empty()
    expect station.text_at("days.used.0.from") == "2020-01-03"
  })
}

test "a last day just after an earthquake is left out" {
  with_server(() => {
    post_with_bad_day("2024-12-31", 500.0)
    _ = record_earthquake("2024-12-30")
    station = solved()
    expect is_true("ground", "2024-12-31")
    expect warnings_on("2024-12-31") == `["outside_record","unmeasured_earthquake"]`
    expect has_only_outlier(station, "2024-12-31")
  })
}

test "README.md's example keeps its only two days, though each is alone" {
  with_server(() => {
    add_station("ZIMM")
    post_record("ZIMM", [
      Sample {
        day: day_of("2026-03-01"),
        position: mm(2_602_030_741.0, 1_191_775_032.0, 906_551.0),
      },
      Sample {
        day: day_of("2026-03-03"),
        position: mm(2_602_030_742.0, 1_191_775_031.0, 906_592.0),
      },
    ])

    _ = change_antenna("ZIMM", day_of("2026-03-02"))
    expect solved().int_at("days.used_count") == 2
    expect position_on("2026-03-03").json_at("ground.position_m.height") == "906.551"
    expect position_on("2026-03-03").json_at("measured.position_m.height") == "906.592"
  })
}
