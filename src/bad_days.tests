// Follows a five-year record that has bad days in June 2023, to what a surveyor is told.
import random
import server/scenarios { Reply }
import ./geodesy/enu
import ./geodesy/series { Sample }
import ./geodesy/synthetic { mm }
import ./scenes { post_record, with_server }
import ./steady_station { day_of, expect_true_ground, has_true_rate, post, solved, steady }

with scenarios

// `dates` are days of that June. They're posted as zeros, or else `east` millimeters off.
fn post_with_bad_days(dates: [Int], east: F64? = none) {
  post(steady(), from: "2020-01-01")
  bad = steady().filter(it => dates.has(it.day - day_of("2023-05-31")))
  post_record("ZIMM", bad.map(it => Sample {
    day: it.day,
    position: if east is some(off) { it.position.plus(mm(off)) } else { enu.zero },
  }))
}

fn is_outlier(found: Reply, date: Str) -> Bool {
  any k in 0..found.int_at("days.outliers.size") {
    found.text_at("days.outliers.{k}.from") <= date <= found.text_at("days.outliers.{k}.through")
  }
}

fn expect_only_outliers(dates: [Int], east: F64? = none) {
  with_server(() => {
    post_with_bad_days(dates, east)
    found = solved()
    expect has_true_rate(found) and found.int_at("steps.size") == 0
    expect dates.all(it => is_outlier(found, "2023-06-{it.zero_pad(2)}"))
    for date in ["2021-01-01", "2024-12-31"] { expect_true_ground(date, steady()) }
  })
}

test "five days of zeros in a week are outliers" { expect_only_outliers([1, 2, 5, 6, 7]) }
test "four days of zeros in a week leave no jump" { expect_only_outliers([1, 2, 4, 6]) }

test "seven days that are 1,500 mm off are outliers" {
  expect_only_outliers([1, 2, 3, 7, 8, 9, 12], east: 1_500.0)
}

test "zeros on ten days of a month spoil neither the rate nor earlier positions" {
  var dates = List.filled_by(30, i => i + 1), rng = random.new(each(0..5))
  rng.shuffle(edit dates)
  with_server(() => {
    post_with_bad_days(dates[..10])
    expect has_true_rate(solved())
    expect_true_ground("2021-01-01", steady())
  })
}
