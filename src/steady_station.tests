// Helpers for the scenes that follow one station, with 1 mm of daily noise. Unless a scene says
// otherwise, it's posted from 2014 through 2024, and moves 20 mm a year east.
import random
import time { Date }
import server/scenarios { Reply, anonymous }
import ./geodesy/enu { Enu }
import ./geodesy/series { Day, Sample }
import ./geodesy/synthetic { mm, truth }
import ./scenes { add_station, is_about, position_on, post_record, published, staff }

pub fn day_of(date: Str) -> Day { (Date.parse(date) else panic("it's a date")).day_number() }

// It runs on for a year after the last day that's posted.
pub fn steady() -> List<Sample> {
  first = day_of("2014-01-01")
  List.filled_by(4_383, i => Sample { day: first + i, position: truth(first + i, mm(20.0)) })
}

const centers: [Str] = ["bern", "graz", "oslo"]

// Posts `real` with noise added, of which each center has its own. Both dates are included. The
// station is added if it's new.
pub fn post(
  real: [Sample],
  from: Str = "2014-01-01",
  through: Str = "2024-12-31",
  code: Str = "ZIMM",
  latitude: F64 = 46.0,
  seed: Int = 1,
  center: Str = "bern",
) {
  if not anonymous().get("/stations").contains("\"{code}\"") { add_station(code, latitude) }
  posted = with_noise(real, seed + (centers.find(center) else panic("it's a center")))
  days = (day_of(from), day_of(through))
  post_record(code, posted.filter(it => days.0 <= it.day <= days.1), center)
}

fn with_noise(take samples: List<Sample>, seed: Int) -> List<Sample> {
  var rng = random.new(seed)
  for edit it in samples {
    it.position = it.position.plus(mm(rng.normal(), rng.normal(), rng.normal()))
  }

  samples
}

pub fn station(code: Str = "ZIMM") -> Reply {
  anonymous().get("/solutions/current/stations/{code}")
}

// Publishes a solution, and returns the station's part of it.
pub fn solved() -> Reply {
  _ = published()
  station()
}

pub fn is_near(reply: Reply, path: Str, expected: Enu, tolerance: F64) -> Bool {
  is_about(reply, "{path}.east", expected.east, tolerance)
    and is_about(reply, "{path}.north", expected.north, tolerance)
    and is_about(reply, "{path}.height", expected.height, tolerance)
}

pub fn has_true_rate(found: Reply, rate: Enu = mm(20.0)) -> Bool {
  is_near(found, "rate.mm_per_year", rate, 0.3)
}

// Each step's cause and date.
pub fn steps_of(found: Reply) -> List<Text> {
  List.filled_by(found.int_at("steps.size"), k => {
    "{found.text_at("steps.{k}.cause")} {found.text_at("steps.{k}.date")}"
  })
}

pub fn has_step(found: Reply, k: Int, cause: Str, size: Enu) -> Bool {
  found.text_at("steps.{k}.cause") == cause and is_near(found, "steps.{k}.size_mm", size, 2.0)
}

pub fn is_true(date: Str, real: [Sample], kind: Str = "ground") -> Bool {
  expected = real[day_of(date) - real[0].day].position.times(0.001)
  is_near(position_on(date), "{kind}.position_m", expected, 0.002)
}

pub fn warnings_on(date: Str) -> Text { position_on(date).json_at("warnings") }

pub fn has_east_sigma(date: Str, sigma: F64, tolerance: F64) -> Bool {
  is_about(position_on(date), "ground.sigma_mm.east", sigma, tolerance)
}

pub fn has_no_jump() -> Bool {
  staff().get("/solutions/current/review").int_at("unexplained_jumps.size") == 0
}

pub fn expect_true_ground(date: Str, real: [Sample]) {
  expect is_true(date, real) and warnings_on(date) == "[]"
}

// The ground is where `real` has it, but a step of about `east` millimeters is in doubt.
pub fn expect_doubt(date: Str, real: [Sample], east: F64) {
  expect is_true(date, real) and warnings_on(date) == `["after_doubtful_step"]`
  expect has_east_sigma(date, east, 2.0)
}
