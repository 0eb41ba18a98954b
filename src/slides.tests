// Follows a station that slides for months, from its days to what a surveyor is told.
import server/scenarios
import ./geodesy/series { Sample }
import ./geodesy/synthetic { mm, shifted, slid, start }
import ./scenes { change_antenna, confirm, published, staff, with_server }
import ./steady_station {
  day_of, has_step, steps_of, expect_true_ground, has_no_jump, has_true_rate, post, solved, steady,
  warnings_on,
}

with scenarios

test "a slide of 120 days is jumps that can be confirmed, and spoils nothing before it" {
  real = slid(steady(), mm(120.0), day_of("2022-07-01") - start, 120)
  with_server(() => {
    post(real, from: "2020-01-01", seed: each(1..4))
    expect has_true_rate(solved()) and not has_no_jump()
    for date in ["2020-01-01", "2022-06-30"] { expect_true_ground(date, real) }
    expect warnings_on("2024-12-31") == `["after_doubtful_step"]`

    _ = confirm("ZIMM", "2022-06-19", "2022-11-12")
    expect has_true_rate(solved()) and has_no_jump()
    expect_true_ground("2024-12-31", real)
  })
}

fn expect_true_once_confirmed(real: [Sample]) {
  with_server(() => {
    post(real)
    _ = confirm("ZIMM", "2019-12-20", "2022-01-15")
    expect has_true_rate(solved())
    for date in ["2019-09-23", "2024-12-31"] { expect_true_ground(date, real) }
  })
}

test "a slide of one year or two leaves the rate and the ground true" {
  (size, days) = each((365.0, 365), (1_000.0, 730))
  expect_true_once_confirmed(slid(steady(), mm(size), 0, days))
}

test "so do thirty jumps the same way, 20 days apart" {
  var real = steady()
  for k in 0..30 { real = shifted(real, mm(50.0), 20 * k) }
  expect_true_once_confirmed(real)
}

test "a jump that bends a weekly record's fit is found too" {
  real = shifted(steady(), mm(300.0), day_of("2022-06-29") - start)
  with_server(() => {
    post(real.filter(it => (it.day - start) % 7 == 0), from: "2020-01-01")
    found = solved()
    expect steps_of(found) == ["unexplained 2022-06-29"] and has_true_rate(found)
    expect has_step(found, 0, "unexplained", mm(300.0))
    expect_true_ground("2022-06-15", real)
  })
}

// ZIMM is `east` millimeters further on each day from `date` on, beside seven steady stations.
fn post_ongoing(east: F64, date: Str) -> List<Sample> {
  real = slid(steady(), mm(1_000.0 * east), day_of(date) - 1 - start, 1_000)
  post(real)
  for s in 0..7 { post(steady(), code: "S{s}", seed: 10 + s) }
  real
}

fn ends_in_outliers() -> Text {
  _ = published()
  staff().get("/solutions/current/review").json_at("ends_in_outliers")
}

test "staff and surveyors are told of a fast slide that's still going on, even if it's confirmed" {
  with_server(() => {
    real = post_ongoing(10.0, "2024-11-02")
    for is_confirmed in [false, true] {
      if is_confirmed { _ = confirm("ZIMM", "2024-11-02", "2024-12-31") }
      expect ends_in_outliers() == `[{"station":"ZIMM","from":"2024-11-02","outliers":60}]`
      expect_true_ground("2024-11-01", real)
      for date in ["2024-11-02", "2025-06-01"] {
        expect warnings_on(date) == `["outside_record","ends_in_outliers"]`
      }
    }
  })
}

test "it takes four outliers to be listed" {
  with_server(() => {
    _ = post_ongoing(100.0, "2024-12-28")
    expect ends_in_outliers() == `[{"station":"ZIMM","from":"2024-12-28","outliers":4}]`
  })
}

test "three outliers aren't listed or warned of" {
  with_server(() => {
    _ = post_ongoing(100.0, "2024-12-29")
    expect ends_in_outliers() == "[]" and warnings_on("2024-12-31") == `["outside_record"]`
  })
}

test "missing days and an event's day neither count as final outliers nor end them" {
  real = slid(steady(), mm(1_000.0), day_of("2024-12-21") - start, 10)
  missing = [day_of("2024-12-28"), day_of("2024-12-29")]
  with_server(() => {
    post(real.filter(it => not missing.has(it.day)), from: "2020-01-01")
    _ = change_antenna("ZIMM", day_of("2024-12-26"))
    expect ends_in_outliers() == `[{"station":"ZIMM","from":"2024-12-22","outliers":7}]`
    expect warnings_on("2024-12-21") == "[]"
    expect warnings_on("2024-12-22") == `["outside_record","ends_in_outliers"]`
    expect warnings_on("2024-12-31")
      == `["outside_record","unmeasured_equipment_change","ends_in_outliers"]`
  })
}
