// Serves a solution that an earlier build published. golden/data is that build's data folder, and
// golden/replies.txt is what it replied. If a test here fails, a published answer has changed or
// can no longer be read, so mend the code and never record those files again.
//
// LONG has a rate, a step of each cause but a handover, and an event past each end of its record.
// NEW has two steps and no rate, and NONE has no usable day.
import codec
import sha256 { Sha256 }
import time { Date }
import server/scenarios { anonymous }
import ./replies { date_of }
import ./scenes { with_saved_server }

with scenarios

const data_folder = embed "golden/data/"
const recorded: Str = embed "golden/replies.txt"

fn with_old_solution(scene: fn()) {
  paths = data_folder.map(((name, _)) => "data/{name}")
  with_saved_server(List.filled_by(paths.size, i => (paths[i][..], data_folder[i].1)), scene)
}

fn reply_to(path: Str) -> Text { copy anonymous().get("/solutions/current{path}").body }

test "a solution that an earlier build published gets the same replies, to the byte" {
  with_old_solution(() => {
    expect recorded.lines().size == 19
    for line in recorded.lines() {
      (path, body) = line.cut(' ')
      expect body == reply_to(path)
    }
  })
}

// The seasons are read from a table that has an entry for each day of a leap cycle.
test "its positions are the same on every day for four years" {
  with_old_solution(() => {
    first = Date { year: 2022, month: 1, day: 1 }.day_number()
    var all = Sha256()
    for day in first..first + 1_461 {
      all.add(reply_to("/stations/LONG/position?date={date_of(day)}"))
    }

    expect codec.hex(all.digest())
      == "324d47b3343a4a5b4ccd8b59f2c70133ca02eff4c94e956b547dd888aa70ef3a"
  })
}
