import ./fixtures { DayKind, antenna, listed, model_of, quake, record }
import ./locate { locate }
import ./network
import ./steps { Mark }
import ./synthetic { exact, is_near, mm, noisy, shifted, slid, start }

test "days that aren't listed as used don't bear on a station's answer" {
  samples = shifted(noisy(exact(1_000), 2), mm(400.0), 700, 702)
  solved = network.solve([record(samples, [antenna(300)])])[0]
  expect listed(solved.event_days) == [300] and listed(solved.outliers) == [700, 701]

  used = listed(solved.model?.used else [])
  again = model_of(samples.filter(it => used.has(it.day - start)), [antenna(300)])
  expect again.curve == solved.model?.curve and again.first_level == solved.model?.first_level
}

type SlidingDays = Int where 4 <= it <= 200
type Speed = Int where 1 <= it <= 100

// `outside_record` doesn't count, since every date after the last day has that.
test "at any speed, a slide that's still going on leaves the latest position true or warned of" (
  days: SlidingDays,
  speed: Speed,
) {
  real = slid(exact(1_827), mm(F64(days * speed)), 1_826 - days, days)
  at = locate(model_of(noisy(real, 1, flicker: 0.0)), start + 1_826)

  // Up to three days may be outliers unannounced, and a fourth of under 8 mm may pass for noise.
  expect is_near(at.ground, real[1_826].position, 4.0 * 8.0)
    or at.warnings.any(it => it is not :outside_record)
}

test "a record's final outliers are counted past gaps and events, and warned of from the first" (
  kinds: [DayKind; 10],
) {
  var samples = noisy(exact(400), 3), marks = List<Mark>()
  for i, kind in kinds {
    match kind {
      :good | :handover_day => {}
      :wild => samples = shifted(samples, mm(100.0 * F64(i + 1)), 390 + i, 391 + i)
      :missing => samples.retain(it => it.day != start + 390 + i)
      :antenna_day => marks.push(antenna(390 + i))
      :quake_day => marks.push(quake(390 + i))
    }
  }

  solved = network.solve([record(samples, marks)])[0]
  found = solved.model else panic("the record has a usable day")
  last = listed(solved.outliers).filter(offset => start + offset > found.last_day)
  expect solved.final_outliers
    == if last.size < 4 {
      none
    } else {
      some(FinalOutliers { from: start + last[0], count: last.size })
    }

  for offset in 385..405 {
    expect (locate(found, start + offset).warnings.last() == :ends_in_outliers)
      == (last.size >= 4 and last[0] <= offset)
  }
}
