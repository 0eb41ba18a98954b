import ./fixtures { antenna, covering, creeping, model_of, model_with, record }
import ./locate { locate }
import ./synthetic { crept, exact, is_near, mm, noisy, shifted, slid, start, true_rate, truth }

type SlideStart = Int where 100 <= it < 1_300
type SlideDays = Int where 1 <= it <= 450
type Tenths = Int where 5 <= it <= 100
type Heading = east | south | up

table unit_of(heading: Heading) -> Enu {
  :east  => mm(1.0)
  :south => mm(0.0, -1.0)
  :up    => mm(0.0, 0.0, 3.0)
}

// Its speed is from a half to ten times the daily noise a day, and it fills up to a quarter of the
// record.
test "a slide of any length and speed is the ground's once confirmed, and spoils nothing else" (
  from: SlideStart,
  days: SlideDays,
  speed: Tenths,
  heading: Heading,
) {
  size = unit_of(heading).times(20.0 + F64(days * speed) / 10.0)
  samples = slid(noisy(exact(1_827), 1, flicker: 0.0), size, from, days)
  found = model_with([covering(from - 12, from + days + 12)], record(samples))
  expect is_near(found.curve[0], true_rate, 0.5)
  for (offset, moved) in [(0, enu.zero), (from - 13, enu.zero), (1_826, size)] {
    at = locate(found, start + offset)
    expect is_near(at.ground, truth(start + offset).plus(moved), 2.0)
    expect at.warnings.all(it => it is :no_rate)
  }
}

test "a slide is found beside creep, an antenna change or noise that wanders, or in weekly days" {
  real = slid(exact(1_827), mm(240.0), 900, 240)
  for plain in [
    record(crept(noisy(real, 1, flicker: 0.0), mm(100.0), 30.0, 500), [creeping(500)]),
    record(crept(noisy(real, 5, flicker: 0.0), mm(100.0), 30.0, 1_750), [creeping(1_750)]),
    record(shifted(noisy(real, 2, flicker: 0.0), mm(40.0), 300), [antenna(300)]),
    record(noisy(real, 3)),
    record(noisy(real, 4, flicker: 0.0).filter(it => it.day % 7 == 0)),
  ] {
    found = model_with([covering(880, 1_170)], plain)
    expect (found.curve[0].east - true_rate.east).abs() < 1.0
    expect found.steps.all(it => it.cause is not :unexplained)
    expect is_near(locate(found, start + 200).ground, truth(start + 200), 2.0)
  }
}

// At these speeds a few of its days agree by chance, and the rest are outliers.
test "no part of a fast slide is fitted as the level before it" {
  set_time_limit(120s)
  for seed in 0..100 {
    samples = noisy(exact(1_827), seed, flicker: 0.0)
    for speed in [3.5, 4.0, 4.5] {
      found = model_of(slid(samples, mm(300.0 * speed), 700, 300))
      expect (found.curve[0].east - true_rate.east).abs() < 0.5
    }
  }
}
