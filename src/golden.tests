// Serves a solution that an earlier build published. golden/data is that build's data folder, and
// golden/replies.txt is what it replied. If a test here fails, a published answer has changed or
// can no longer be read, so mend the code and never record those files again.
//
// LONG has a rate, a step of each cause but `handover` and `confirmed`, and an event past each end
// of its record. NEW has two steps and no rate, and NONE has no usable day.
//
// golden/slides and golden/slides.txt are another such pair. There SLID has a confirmed slide in an
// antenna change's step, and FAST's record ends in 60 outliers.
import codec
import sha256 { Sha256 }
import time { Date }
import server/scenarios { anonymous }
import ./replies { date_of }
import ./scenes { staff, with_saved_server }

with scenarios

const data_folder = embed "golden/data/"
const recorded: Str = embed "golden/replies.txt"
const slides_folder = embed "golden/slides/"
const slides_recorded: Str = embed "golden/slides.txt"

fn with_old_solution(folder: [(Str, [u8])], scene: fn()) {
  paths = folder.map(((name, _)) => "data/{name}")
  with_saved_server(List.filled_by(paths.size, i => (paths[i][..], folder[i].1)), scene)
}

fn reply_to(path: Str) -> Text { copy anonymous().get("/solutions/current{path}").body }

test "a solution that an earlier build published gets the same replies, to the byte" {
  with_old_solution(data_folder, () => {
    expect recorded.lines().size == 19
    for line in recorded.lines() {
      (path, body) = line.cut(' ')
      expect body == reply_to(path)
    }
  })
}

// The seasons are read from a table that has an entry for each day of a leap cycle.
test "its positions are the same on every day for four years" {
  with_old_solution(data_folder, () => {
    first = Date { year: 2022, month: 1, day: 1 }.day_number()
    var all = Sha256()
    for day in first..first + 1_461 {
      all.add(reply_to("/stations/LONG/position?date={date_of(day)}"))
    }

    expect codec.hex(all.digest())
      == "324d47b3343a4a5b4ccd8b59f2c70133ca02eff4c94e956b547dd888aa70ef3a"
  })
}

test "an earlier build's slides gain no warning, and its review no list" {
  with_old_solution(slides_folder, () => {
    expect slides_recorded.lines().size == 12
    for line in slides_recorded.lines() {
      (path, body) = line.cut(' ')
      expect body == staff().get("/solutions/current{path}").body
    }
  })
}
