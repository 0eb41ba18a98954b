// Finds where a station jumps away, with no recorded event, and soon comes back.
import ./enu { Enu }
import ./noise
import ./series { Day, Segment }

// Staff should hear of a shift that lasts longer, even if the whole network has it.
const longest_days = 30

pub data DayAway {
  index: Int,  // In the station's whole record.
  day: Day,
  offset: Enu,  // From midway between the levels before and after the excursion.
  sigma: Enu,   // The station's daily noise.
}

// `flat` has had its curve taken off, and `levels` has one for each of its segments. `jump_days`
// are the first days of the segments that no event or handover began.
pub fn find(flat: [Segment], levels: [Enu], jump_days: [Day]) -> List<DayAway> {
  var found = List<DayAway>(), home = 0, index = 0
  if jump_days.size < 2 { return found }
  sigma = noise.daily_variance(flat).each(it => it.sqrt())
  while home < flat.size - 1 {
    back = returns_at(flat, levels, jump_days, home, sigma) else (home + 1)
    usual = enu.mean([levels[home], levels[back]])
    index += flat[home].size
    for k in home + 1..back {
      for sample in flat[k] {
        found.push(DayAway { index, day: sample.day, offset: levels[k].minus(usual), sigma })
        index += 1
      }
    }

    home = back
  }

  found
}

// Returns the first segment that's over halfway back to `home`'s level, if only jumps lead to it.
fn returns_at(flat: [Segment], levels: [Enu], jump_days: [Day], home: Int, sigma: Enu) -> Int? {
  var furthest = 0.0
  for k in home + 1..flat.size {
    day = flat[k][0].day
    if not jump_days.has(day) or day - flat[home + 1][0].day > longest_days { break }
    distance = levels[k].minus(levels[home]).pair(sigma, (mm, unit) => mm / unit).largest()
    if distance < furthest / 2.0 { return k }
    furthest = max(furthest, distance)
  }

  none
}
