// What staff should look into in a solution: unexplained jumps, stations that move oddly, and
// records that end in outliers.
import json { Json }
import time { Date }
import server/http { Request, Staff }
import server/verbs { Verbs }
import ./replies { StepReply, Triple, date_of, millimeters }
import ./solutions
import ./state { database }

pub fn add_routes(edit router: http.Router<Text>) {
  router.read("GET /solutions/:id/review", review)
}

data Jump is Json { station: Text, step: StepReply }

data Unlike is Json {
  station: Text,
  neighbors: List<Text>,
  their_mm_per_year: Triple,
  difference_mm_per_year: Triple,
  limit_mm_per_year: Triple,
}

data FinalOutliersReply is Json { station: Text, from: Date, outliers: Int }

data Review is Json {
  solution: Text,
  unexplained_jumps: List<Jump>,  // Newest first.
  unlike_neighbors: List<Unlike>,
  not_compared: List<Text>,  // These have no rate, or too few neighbors with one.
  // It's left out if the build that computed the solution didn't look for final outliers.
  ends_in_outliers: List<FinalOutliersReply>? = none,
}

fn review(caller: Staff<Text>, request: Request, id: Str) -> Review {
  database.read(request, state => {
    solution = solutions.find_computed(state, caller.role, id)
    var found = Review { solution, unexplained_jumps: [], unlike_neighbors: [], not_compared: [] }
    var final_outliers = List<FinalOutliersReply>()
    for row in state.results.all().under(solution) {
      (station, solved) = (row.key().1, row.value().solved)
      for step in solved.model?.steps else [] {
        if step.cause is :unexplained {
          found.unexplained_jumps.push(Jump {
            station,
            step: replies.step_reply(step, confirmed: []),
          })
        }
      }

      if solved.final_outliers is some(last) {
        final_outliers.push(FinalOutliersReply {
          station,
          from: date_of(last.from),
          outliers: last.count,
        })
      }

      match solved.comparison {
        none => found.not_compared.push(station)
        some(comparison) => if comparison.is_unlike() {
          found.unlike_neighbors.push(Unlike {
            station,
            neighbors: comparison.neighbors,
            their_mm_per_year: millimeters(comparison.their_rate),
            difference_mm_per_year: millimeters(comparison.difference),
            limit_mm_per_year: millimeters(comparison.limit),
          })
        }
      }
    }

    found.unexplained_jumps.sort_by(jump => -jump.step.date.day_number())
    if state.solutions.get(solution)?.lists_final_outliers == true {
      found.ends_in_outliers = final_outliers
    }

    found
  })
}
