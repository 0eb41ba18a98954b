// Follows a station that several centers post from 2014 through 2024, of which one shifts in 2017.
import server/scenarios
import ./geodesy/synthetic { mm, shifted, start }
import ./scenes { with_server }
import ./steady_station {
  day_of, expect_doubt, has_step, steps_of, expect_true_ground, has_true_rate, is_true, post,
  solved, steady, warnings_on,
}

with scenarios

test "dates before one center's shift follow the reference, whichever center it is" {
  (shifter, east, bias) =
    each(("graz", 30.0, 0.0), ("graz", 1_500.0, 0.0), ("bern", 30.0, 0.0), ("graz", 30.0, 8.0))
  moved = shifted(steady(), mm(east), day_of("2017-01-01") - start)
  (bern, graz) = if shifter == "bern" { (moved, steady()) } else { (steady(), moved) }
  with_server(() => {
    post(bern)
    post(shifted(graz, mm(bias), day_of("2014-01-01") - start), center: "graz")
    expect has_true_rate(solved())
    expect_true_ground("2015-01-01", steady())
    expect is_true("2015-01-01", steady(), "measured")
    expect is_true("2024-12-31", steady()) or warnings_on("2024-12-31") == `["after_doubtful_step"]`
  })
}

// Three centers post it, and `shifter` alone is 30 mm further east from 2017 on.
fn post_with_shift(shifter: Str) {
  moved = shifted(steady(), mm(30.0), day_of("2017-01-01") - start)
  for center in ["bern", "graz", "oslo"] {
    post(if center == shifter { moved } else { steady() }, center: center)
  }
}

test "the reference's early shift is a jump, though two other centers disagree with it" {
  with_server(() => {
    post_with_shift("bern")
    found = solved()
    expect steps_of(found) == ["unexplained 2017-01-01"] and has_true_rate(found)
    expect has_step(found, 0, "unexplained", mm(30.0))
    expect_true_ground("2015-01-01", steady())
    expect_doubt("2024-12-31", steady(), 30.0)
  })
}

test "a third center's early shift makes no step" {
  with_server(() => {
    post_with_shift("oslo")
    expect steps_of(solved()).is_empty()
    for date in ["2015-01-01", "2024-12-31"] { expect_true_ground(date, steady()) }
  })
}
