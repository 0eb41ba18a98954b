import server/access_test { Customer }
import server/request_search
import server/scenarios
import ./geodesy/synthetic { exact, start }
import ./scenes {
  add_station, center, change_antenna, confirm, draft, mark_creep, post_record, published,
  record_earthquake, staff, technician, with_server,
}

with scenarios

// Passes through every state, so that the search below has real requests to vary.
fn set_up(name: Str) -> Customer {
  code = name.upper_ascii()
  add_station(code)
  post_record(code, exact(5))
  _ = change_antenna(code, start + 2)
  _ = mark_creep(record_earthquake("2020-01-04"))
  _ = confirm(code, "2020-01-02", "2020-01-05")
  _ = (published(), draft())
  Customer { people: [staff(), technician(), center()] }
}

// This sends thousands of generated requests, and fails if one breaks a rule in state.stet, causes
// a panic or gets a 500.
test "no sequence of requests breaks a rule" (seed: request_search.Seed) {
  request_search.run(with_server, seed, set_up)
}

test "each route refuses the roles that it isn't for" {
  set_time_limit(5m)
  access_test.run(
    with_server,
    name => Customer {
      ..set_up(name),
      refused: [
        (
          technician(),
          "POST PUT DELETE /* except /equipment-changes /earthquakes /earthquakes/:id/creep /ground-movements /events/*",
        ),
        (center(), "POST PUT DELETE /* except /positions /stations/:code/positions"),
        (staff(), "POST DELETE /positions /stations/:code/positions"),
        (technician(), "GET /solutions/:id/review"),
        (center(), "GET /solutions/:id/review"),
      ],
    },
    // The agency's people share everything, and these replies are open to anyone.
    [
      :shared("/*"),
      :shared_reply("GET /stations"),
      :shared_reply("GET /events"),
      :shared_reply("GET /solutions/:id/rates"),
      :shared_reply("GET /solutions/:id/stations/:code"),
      :shared_reply("GET /solutions/:id/stations/:code/position"),
    ],
  )
}
