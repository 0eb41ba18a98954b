import ./fixtures { antenna, creeping, model_of, quake }
import ./locate { Location, locate }
import ./synthetic { crept, exact, is_near, mm, shifted }

test "a rate takes two and a half years of days that were used" {
  expect model_of(exact(913)).rate is not none and model_of(exact(913)).amplitudes() is not none
  expect model_of(exact(912)).rate is none and model_of(exact(912)).amplitudes() is none
  expect model_of(shifted(exact(913), mm(500.0), 912)).rate is none
  expect model_of(exact(913), [antenna(0)]).rate is none
}

test "a change of antenna every spring leaves the rate tangled with the seasons" {
  expect model_of(exact(1_826), List.filled_by(5, year => antenna(100 + 365 * year))).rate is none
  expect model_of(exact(1_826), [antenna(100), antenna(900), antenna(1_300)]).rate is not none

  // Three pieces of about a year each say little more about the seasons than one does.
  pieces = model_of(exact(1_096), [antenna(400), quake(700)])
  expect pieces.rate is none and pieces.no_rate_reason == :tangled_with_seasons
}

test "a rate is withheld for creep only if no other reason applies" {
  samples = crept(exact(1_827), mm(0.0, 0.0, 300.0), 30.0, 0)
  expect model_of(samples[9..], [creeping(0)]).rate is not none
  expect model_of(samples[30..], [creeping(0)]).no_rate_reason == :tangled_with_creep
  expect model_of(samples[915..], [creeping(0)]).no_rate_reason == :record_too_short

  yearly = List.filled_by(5, year => antenna(100 + 365 * year))
  expect model_of(samples[30..], yearly + [creeping(0)]).no_rate_reason == :tangled_with_seasons
}

// Stands for a model that was published long ago.
fn saved_model() -> Model {
  marks: List<Mark> = [
    Mark { id: "a", day: 18_500, is_equipment: true },
    Mark { id: "q", day: 19_000, is_equipment: false },
  ]
  nothing = Spread { variance: enu.zero, with_curve: [enu.zero; 5] }
  var level = Spread { ..nothing, variance: mm(4.0) }, curve_spreads = List.filled(5, nothing)
  level.with_curve[0] = mm(-0.1)
  curve_spreads[0].with_curve[0] = mm(0.01)
  Model {
    first_day: 18_262,
    last_day: 19_500,
    used: [],
    first_level: mm(1_000.0),
    curve: [mm(20.0), mm(2.0), mm(3.0), mm(0.5), mm(-0.25)],
    rate: Rate { value: mm(20.0), sigma: mm(0.1) },
    no_rate_reason: none,
    steps: [
      steps.between(marks, [], 18_499, 18_501, mm(8.0), enu.zero),
      steps.between(marks, [], 18_999, 19_001, mm(-70.0), enu.zero),
    ],
    marks,
    curve_spreads,
    level_spreads: List.filled(3, Spreads { ground: level, measured: level }),
  }
}

// The numbers were worked out apart from this program. If this fails, published coordinates have
// changed, so mend the code and leave the numbers.
test "a saved model gives the coordinates that it always has" {
  for (day, ground, measured, sigma) in [
    (5000, 671.379574, 671.379574, 3.149894),
    (18400, 1406.278202, 1406.278202, 2.019156),
    (18700, 1427.323013, 1435.323013, 2.062575),
    (19100, 1376.932629, 1384.932629, 2.124030),
    (30000, 1976.742380, 1984.742380, 4.555785),
  ] {
    at = locate(saved_model(), day)
    expect (at.ground.east - ground).abs() < 1e-6 and (at.measured.east - measured).abs() < 1e-6
    expect (at.ground_sigma.east - sigma).abs() < 1e-6
  }
}

// A covariance that's twice as large in north as in east, and nine times in height.
fn covariance(east: F64) -> Enu { mm(east, 2.0 * east, 9.0 * east) }

// Differs for each `n`, so that reading another segment's would show.
fn level_spread(n: Int) -> Spread {
  var spread = Spread { variance: covariance(4.0 + F64(n)), with_curve: [enu.zero; 5] }
  for i in 0..5 {
    spread.with_curve[i] = covariance(-0.01 * F64(i + 1) - 0.001 * F64(n))
  }

  spread
}

fn term_spread(term: Int) -> Spread {
  var with_curve: Curve = [covariance(0.001); 5]
  with_curve[term] = covariance(0.01 * F64(term + 1))
  Spread { variance: with_curve[term], with_curve }
}

fn step_on(day: Day, cause: steps.Cause, size: Enu) -> Step {
  Step {
    before: day - 1,
    after: day + 1,
    day,
    unsure_from: day,
    unsure_through: day,
    cause,
    event_ids: [],
    size,
    sigma: enu.zero,
  }
}

// A saved model with a step of each cause but `handover` and `confirmed`, and an event beyond each
// end of its record.
fn eventful_model(has_rate: Bool) -> Model {
  events = [
    (18_000, true),
    (18_500, true),
    (18_700, false),
    (18_895, true),
    (18_905, false),
    (19_600, false),
  ]
  mixed = step_on(18_895, :equipment_and_earthquake, mm(14.0, -22.0, 5.0))
  jump = step_on(19_110, :unexplained, mm(-35.0, 45.0, 20.0))
  rate = Rate { value: mm(20.0, -15.0, -2.0), sigma: mm(0.1, 0.14, 0.3) }
  Model {
    first_day: 18_262,
    last_day: 19_500,
    used: [
      (18_262, 18_499),
      (18_501, 18_699),
      (18_701, 18_893),
      (18_906, 19_090),
      (19_110, 19_500),
    ].map(((from, through)) => Run { from, through }),
    marks: events.map(((day, is_equipment)) => Mark { id: "{day}", day, is_equipment }),
    first_level: mm(1_000.0, -2_000.0, 900.0),
    curve: [
      rate.value,
      mm(2.0, 0.5, 4.5),
      mm(3.0, -1.0, -2.0),
      mm(0.5, 0.8, 0.3),
      mm(-0.25, 0.6, 1.0),
    ],
    rate: if has_rate { rate } else { none },
    no_rate_reason: if has_rate { none } else { :tangled_with_seasons },
    steps: [
      step_on(18_500, :equipment, mm(8.0, -4.0, 40.0)),
      step_on(18_700, :earthquake, mm(-70.0, 30.0, -12.0)),
      Step { ..mixed, before: 18_893, after: 18_906, unsure_through: 18_905 },
      Step { ..jump, before: 19_090, after: 19_110, unsure_from: 19_091, unsure_through: 19_109 },
    ],
    curve_spreads: List.filled_by(5, term => term_spread(term)),
    level_spreads: List.filled_by(5, k => Spreads {
      ground: level_spread(k),
      measured: level_spread(10 + k),
    }),
  }
}

fn is_at(saved: Model, day: Day, expected: Location) -> Bool {
  at = locate(saved, day)
  is_near(at.ground, expected.ground, 1e-6)
    and is_near(at.ground_sigma, expected.ground_sigma, 1e-6)
    and is_near(at.measured, expected.measured, 1e-6)
    and is_near(at.measured_sigma, expected.measured_sigma, 1e-6)
    and at.warnings == expected.warnings
}

// These numbers, and those of the next test, were worked out apart from this program too.
test "a saved model gives the same east, north and height at each kind of step" {
  saved = eventful_model(has_rate: true)
  expect is_at(saved, 17_000, Location {
    ground: mm(1327.514586, -2246.416377, 868.586273),
    ground_sigma: mm(2.535145, 3.585237, 7.605436),
    measured: mm(1327.514586, -2246.416377, 868.586273),
    measured_sigma: mm(4.011639, 5.673314, 12.034917),
    warnings: [:outside_record, :unmeasured_equipment_change],
  })

  expect is_at(saved, 18_500, Location {
    ground: mm(1410.217953, -2309.043219, 856.144028),
    ground_sigma: mm(2.977857, 4.211326, 8.933572),
    measured: mm(1418.217953, -2313.043219, 896.144028),
    measured_sigma: mm(9.081308, 7.276010, 42.026557),
    warnings: [:during_step],
  })

  expect is_at(saved, 18_700, Location {
    ground: mm(1357.323013, -2287.831737, 848.622246),
    ground_sigma: mm(70.071879, 30.333750, 15.317102),
    measured: mm(1365.323013, -2291.831737, 888.622246),
    measured_sigma: mm(70.140025, 30.647123, 17.905518),
    warnings: [:during_step],
  })

  expect is_at(saved, 18_701, Location {
    ground: mm(1357.330175, -2287.888192, 848.644773),
    ground_sigma: mm(3.173661, 4.488235, 9.520984),
    measured: mm(1365.330175, -2291.888192, 888.644773),
    measured_sigma: mm(4.430366, 6.265483, 13.291097),
    warnings: [],
  })

  expect is_at(saved, 18_900, Location {
    ground: mm(1363.144328, -2297.247525, 839.061382),
    ground_sigma: mm(14.397895, 22.507749, 11.255862),
    measured: mm(1385.144328, -2323.247525, 884.061382),
    measured_sigma: mm(14.727662, 22.930504, 14.599183),
    warnings: [:during_step, :after_doubtful_step],
  })

  expect is_at(saved, 19_100, Location {
    ground: mm(1376.932629, -2304.591360, 847.280318),
    ground_sigma: mm(37.848853, 50.319692, 22.996115),
    measured: mm(1398.932629, -2330.591360, 892.280318),
    measured_sigma: mm(35.300193, 45.466551, 24.288530),
    warnings: [:during_step, :after_doubtful_step],
  })

  expect is_at(saved, 19_110, Location {
    ground: mm(1376.691447, -2304.939593, 847.422447),
    ground_sigma: mm(37.861625, 50.338905, 23.184566),
    measured: mm(1363.691447, -2285.939593, 912.422447),
    measured_sigma: mm(4.698409, 6.644553, 14.095226),
    warnings: [:after_doubtful_step],
  })

  expect is_at(saved, 25_000, Location {
    ground: mm(1696.256287, -2545.621156, 815.059140),
    ground_sigma: mm(37.983709, 50.522514, 24.917056),
    measured: mm(1683.256287, -2526.621156, 880.059140),
    measured_sigma: mm(5.567953, 7.874275, 16.703860),
    warnings: [:outside_record, :after_doubtful_step, :unmeasured_earthquake],
  })
}

test "a saved model gives the same coordinates after a handover as after an equipment change" {
  var saved = eventful_model(has_rate: true)
  saved.marks.retain(mark => mark.day != 18_500)
  saved.steps[0] = steps.between([], [18_500], 18_499, 18_501, saved.steps[0].size, enu.zero)
  expect saved.steps[0].cause == :handover
  for day in [18_499, 18_501, 25_000] {
    expect is_at(saved, day, locate(eventful_model(has_rate: true), day))
  }
}

test "a saved model gives the same coordinates after a confirmed step as after an earthquake's" {
  var saved = eventful_model(has_rate: true)
  saved.marks.retain(mark => mark.day != 18_700)
  saved.steps[1].cause = :confirmed
  for day in [18_699, 18_700, 18_701, 25_000] {
    expect is_at(saved, day, locate(eventful_model(has_rate: true), day))
  }
}

test "a saved model with no rate gives the same coordinates, inside its record and past each end" {
  saved = eventful_model(has_rate: false)
  expect is_at(saved, 18_100, Location {
    ground: mm(1402.750000, -2300.400000, 859.000000),
    ground_sigma: mm(22.347331, 22.516776, 23.668950),
    measured: mm(1402.750000, -2300.400000, 859.000000),
    measured_sigma: mm(22.560213, 22.937419, 25.421629),
    warnings: [:no_rate, :outside_record],
  })

  expect is_at(saved, 18_800, Location {
    ground: mm(1356.438238, -2290.725217, 848.628910),
    ground_sigma: mm(3.185729, 4.505301, 9.557186),
    measured: mm(1364.438238, -2294.725217, 888.628910),
    measured_sigma: mm(4.441120, 6.280692, 13.323360),
    warnings: [:no_rate],
  })

  expect is_at(saved, 19_599, Location {
    ground: mm(1396.227288, -2320.431936, 845.523580),
    ground_sigma: mm(40.219303, 52.139411, 26.925810),
    measured: mm(1383.227288, -2301.431936, 910.523580),
    measured_sigma: mm(14.357688, 15.120182, 19.645783),
    warnings: [:no_rate, :outside_record, :after_doubtful_step],
  })
}

fn creep_spread(term: Int) -> Spread {
  var with_curve: Curve = [enu.zero; 5], with_creep = List.filled(4, covariance(0.1))
  for i in 0..5 {
    with_curve[i] = covariance(0.001 * F64(term + 1) - 0.0005 * F64(i))
  }

  with_creep[term] = covariance(F64(term + 1))
  Spread { variance: with_creep[term], with_curve, with_creep }
}

// A saved model with no steps and two creeps, of which the first began before its record.
fn creeping_model(has_rate: Bool) -> Model {
  creeps: List<Creep> = [
    Creep { day: 18_200, pace: 30.0, size: mm(100.0, -60.0, 20.0) },
    Creep { day: 18_300, pace: 2.5, size: mm(-8.0, 40.0, 5.0) },
  ]

  level = Spread {
    ..level_spread(0),
    with_creep: List.filled_by(4, j => covariance(-0.02 * F64(j + 1))),
  }

  Model {
    ..eventful_model(has_rate),
    marks: [],
    steps: [],
    level_spreads: [Spreads { ground: level, measured: level }],
    creeps,
    slowest_creeps: [Creep { ..creeps[0], pace: 100.0 }, creeps[1]],
    creep_spreads: List.filled_by(4, term => creep_spread(term)),
  }
}

// These numbers were worked out apart from this program too.
test "a saved model with creep gives the coordinates that it always has" {
  for (has_rate, day, position, sigma) in [
    (true, 18_200, mm(1396.013699, -2299.371421, 854.646327), mm(2.767466, 3.913788, 8.302398)),
    (true, 18_300, mm(1552.729908, -2389.101951, 890.817552), mm(2.966058, 4.194640, 8.898174)),
    (true, 18_301, mm(1550.867105, -2376.139852, 892.699045), mm(3.057197, 4.323529, 9.171590)),
    (true, 25_000, mm(2245.892983, -2585.536305, 975.086517), mm(13.041199, 18.443041, 39.123598)),
    (
      false,
      18_100,
      mm(1514.809120, -2367.635472, 881.411824),
      mm(114.268462, 70.914581, 32.683279),
    ),
    (
      false,
      25_000,
      mm(1795.994033, -2330.901455, 964.237654),
      mm(767.744715, 753.615966, 754.632362),
    ),
  ] {
    at = locate(creeping_model(has_rate), day)
    expect is_near(at.ground, position, 1e-6) and at.measured == at.ground
    expect is_near(at.ground_sigma, sigma, 1e-6) and at.measured_sigma == at.ground_sigma
  }
}
