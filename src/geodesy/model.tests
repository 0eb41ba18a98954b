import ./locate { locate }
import ./synthetic { mm }

// Stands for a model that was published long ago.
fn saved_model() -> Model {
  marks: List<Mark> = [
    Mark { id: "a", day: 18_500, is_equipment: true },
    Mark { id: "q", day: 19_000, is_equipment: false },
  ]
  nothing = Spread { variance: enu.zero, with_curve: [enu.zero; 5] }
  var level = Spread { ..nothing, variance: mm(4.0) }, curve_spreads = List.filled(5, nothing)
  level.with_curve[0] = mm(-0.1)
  curve_spreads[0].with_curve[0] = mm(0.01)
  Model {
    first_day: 18_262,
    last_day: 19_500,
    used: [],
    first_level: mm(1_000.0),
    curve: [mm(20.0), mm(2.0), mm(3.0), mm(0.5), mm(-0.25)],
    rate: Rate { value: mm(20.0), sigma: mm(0.1) },
    no_rate_reason: none,
    steps: [
      steps.between(marks, 18_499, 18_501, mm(8.0), enu.zero),
      steps.between(marks, 18_999, 19_001, mm(-70.0), enu.zero),
    ],
    marks,
    curve_spreads,
    level_spreads: List.filled(3, Spreads { ground: level, measured: level }),
  }
}

// The numbers were worked out apart from this program. If this fails, published coordinates have
// changed, so mend the code and leave the numbers.
test "a saved model gives the coordinates that it always has" {
  for (day, ground, measured, sigma) in [
    (5000, 671.379574, 671.379574, 3.149894),
    (18400, 1406.278202, 1406.278202, 2.019156),
    (18700, 1427.323013, 1435.323013, 2.062575),
    (19100, 1376.932629, 1384.932629, 2.124030),
    (30000, 1976.742380, 1984.742380, 4.555785),
  ] {
    at = locate(saved_model(), day)
    expect (at.ground.east - ground).abs() < 1e-6 and (at.measured.east - measured).abs() < 1e-6
    expect (at.ground_sigma.east - sigma).abs() < 1e-6
  }
}
