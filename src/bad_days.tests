// Follows a five-year record that has bad or lone days, to what a surveyor is told.
import random
import server/scenarios { Reply }
import ./geodesy/enu
import ./geodesy/series { Sample }
import ./geodesy/synthetic { exact, mm, shifted, start }
import ./scenes {
  add_station, change_antenna, position_on, post_record, record_earthquake, with_server,
}
import ./steady_station {
  day_of, expect_true_ground, has_true_rate, is_true, post, solved, steady, steps_of, warnings_on,
}

with scenarios

// `dates` are days of June 2023. They're posted as zeros, or else `east` millimeters off.
fn post_with_bad_days(dates: [Int], east: F64? = none) {
  post(steady(), from: "2020-01-01")
  bad = steady().filter(it => dates.has(it.day - day_of("2023-05-31")))
  post_record("ZIMM", bad.map(it => Sample {
    day: it.day,
    position: if east is some(off) { it.position.plus(mm(off)) } else { enu.zero },
  }))
}

fn is_outlier(found: Reply, date: Str) -> Bool {
  any k in 0..found.int_at("days.outliers.size") {
    found.text_at("days.outliers.{k}.from") <= date <= found.text_at("days.outliers.{k}.through")
  }
}

fn expect_only_outliers(dates: [Int], east: F64? = none) {
  with_server(() => {
    post_with_bad_days(dates, east)
    found = solved()
    expect has_true_rate(found) and found.int_at("steps.size") == 0
    expect dates.all(it => is_outlier(found, "2023-06-{it.zero_pad(2)}"))
    for date in ["2021-01-01", "2024-12-31"] { expect_true_ground(date, steady()) }
  })
}

test "five days of zeros in a week are outliers" { expect_only_outliers([1, 2, 5, 6, 7]) }
test "four days of zeros in a week leave no jump" { expect_only_outliers([1, 2, 4, 6]) }

test "seven days that are 1,500 mm off are outliers" {
  expect_only_outliers([1, 2, 3, 7, 8, 9, 12], east: 1_500.0)
}

test "zeros on ten days of a month spoil neither the rate nor earlier positions" {
  var dates = List.filled_by(30, i => i + 1), rng = random.new(each(0..5))
  rng.shuffle(edit dates)
  with_server(() => {
    post_with_bad_days(dates[..10])
    expect has_true_rate(solved())
    expect_true_ground("2021-01-01", steady())
  })
}

// The tests from here on are of lone days. The one on `date` is `height` millimeters too high.
fn post_with_bad_day(date: Str, height: F64) {
  offset = day_of(date) - start
  post(shifted(exact(1_827), mm(0.0, 0.0, height), offset, offset + 1))
}

fn has_only_outlier(station: Reply, date: Str) -> Bool {
  station.int_at("days.outliers.size") == 1
    and station.text_at("days.outliers.0.from") == date
    and station.text_at("days.outliers.0.through") == date
}

test "a day alone between an earthquake and an antenna change is left out, even if it's good" {
  height = each(500.0, 0.0)
  with_server(() => {
    post_with_bad_day("2022-07-02", height)
    _ = record_earthquake("2022-07-01")
    _ = change_antenna("ZIMM", day_of("2022-07-03"))
    station = solved()
    expect is_true("2024-12-31", exact(1_827))
    expect warnings_on("2024-12-31") == `["after_doubtful_step"]`
    expect has_only_outlier(station, "2022-07-02")
    expect steps_of(station) == ["equipment_and_earthquake 2022-07-01"]
  })
}

test "a first day just before an antenna change is left out" {
  with_server(() => {
    post_with_bad_day("2020-01-01", 500.0)
    _ = change_antenna("ZIMM", day_of("2020-01-02"))
    station = solved()
    expect_true_ground("2024-12-31", exact(1_827))
    expect has_only_outlier(station, "2020-01-01") and steps_of(station).is_empty()
    expect station.text_at("days.used.0.from") == "2020-01-03"
  })
}

test "a last day just after an earthquake is left out" {
  with_server(() => {
    post_with_bad_day("2024-12-31", 500.0)
    _ = record_earthquake("2024-12-30")
    station = solved()
    expect is_true("2024-12-31", exact(1_827))
    expect warnings_on("2024-12-31") == `["outside_record","unmeasured_earthquake"]`
    expect has_only_outlier(station, "2024-12-31")
  })
}

test "a station keeps its only two days, though each is alone" {
  with_server(() => {
    add_station("ZIMM")
    post_record("ZIMM", [
      Sample {
        day: day_of("2026-03-01"),
        position: mm(2_602_030_741.0, 1_191_775_032.0, 906_551.0),
      },
      Sample {
        day: day_of("2026-03-03"),
        position: mm(2_602_030_742.0, 1_191_775_031.0, 906_592.0),
      },
    ])

    _ = change_antenna("ZIMM", day_of("2026-03-02"))
    expect solved().int_at("days.used_count") == 2
    expect position_on("2026-03-03").json_at("ground.position_m.height") == "906.551"
    expect position_on("2026-03-03").json_at("measured.position_m.height") == "906.592"
  })
}
