// Follows a station that two centers post from 2014 through 2024, of which one shifts in 2017.
import server/scenarios
import ./geodesy/synthetic { mm, shifted, start }
import ./scenes { with_server }
import ./steady_station {
  day_of, expect_true_ground, has_true_rate, is_true, post, solved, steady, warnings_on,
}

with scenarios

test "dates before one center's shift follow the reference, whichever center it is" {
  (shifter, east, bias) =
    each(("graz", 30.0, 0.0), ("graz", 1_500.0, 0.0), ("bern", 30.0, 0.0), ("graz", 30.0, 8.0))
  moved = shifted(steady(), mm(east), day_of("2017-01-01") - start)
  (bern, graz) = if shifter == "bern" { (moved, steady()) } else { (steady(), moved) }
  with_server(() => {
    post(bern)
    post(shifted(graz, mm(bias), day_of("2014-01-01") - start), center: "graz")
    expect has_true_rate(solved())
    expect_true_ground("2015-01-01", steady())
    expect is_true("2015-01-01", steady(), "measured")
    expect is_true("2024-12-31", steady()) or warnings_on("2024-12-31") == `["after_doubtful_step"]`
  })
}
