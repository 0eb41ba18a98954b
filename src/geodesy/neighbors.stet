// Compares a station's rate with those of the stations around it.
import ./enu { Enu }
import ./model { Rate }
import ./place { Place }

const reach_km = 300.0
const max_neighbors = 8
const min_neighbors = 3  // The median of three ignores one neighbor that's odd itself.
const limit_in_sigmas = 3.0
const least_limit = 1.0  // In millimeters a year.

pub data Moving { code: Text, place: Place, rate: Rate }

// Rates are in millimeters a year.
pub data Comparison {
  neighbors: List<Text>,  // Nearest first.
  their_rate: Enu,
  difference: Enu,
  limit: Enu,  // The largest difference that noise and the neighbors' own variety would explain.
}

pub fn Comparison.is_unlike(self) -> Bool { not @difference.is_within(@limit) }

// Returns none if too few stations with a rate are near. `all` may include the station itself.
pub fn compare(station: Moving, all: [Moving]) -> Comparison? {
  var near = List<(F64, Int)>()
  for index, other in all {
    km = station.place.km_to(other.place)
    if km <= reach_km and other.code != station.code { near.push((km, index)) }
  }

  if near.size < min_neighbors { return none }
  near.sort_by(((km, _)) => km)
  nearest = near.first_items(max_neighbors).map(((_, index)) => all[index])
  their_rate = enu.median(nearest.map(it => it.rate.value))

  // A few neighbors may agree by chance, so they're taken to vary by at least their uncertainty.
  variety = enu.robust_sigma(nearest.map(it => it.rate.value.minus(their_rate)))
    .pair(enu.median(nearest.map(it => it.rate.sigma)), (a, b) => max(a, b))

  Comparison {
    neighbors: nearest.map(it => it.code),
    their_rate,
    difference: station.rate.value.minus(their_rate),
    limit: variety.pair(
      station.rate.sigma,
      (a, b) => max(limit_in_sigmas * a.hypot(b), least_limit),
    ),
  }
}
