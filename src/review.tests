import server/scenarios { anonymous }
import ./geodesy/synthetic { exact, mm, noisy, shifted, slid, start, still, true_rate }
import ./scenes {
  add_station, change_antenna, draft, post_record, published, staff, technician, with_server,
}

with scenarios

// Six stations that share a wobble. S1 sinks, S2 jumps on 2021-05-15, and S3 on 2022-03-11.
fn post_network() {
  wobble = noisy(still(1_100), 99, white: 3.0, flicker: 0.0)
  for s in 0..6 {
    add_station("S{s}", latitude: 46.0 + 0.2 * F64(s))
    var samples =
      noisy(exact(1_100, if s == 1 { true_rate.plus(mm(0.0, 0.0, -25.0)) } else { true_rate }), s)
    for i, edit sample in samples { sample.position = sample.position.plus(wobble[i].position) }
    if s == 2 { samples = shifted(samples, mm(12.0), 500) }
    if s == 3 { samples = shifted(samples, mm(0.0, -20.0), 800) }
    post_record("S{s}", samples)
  }

  add_station("NEW")
  post_record("NEW", noisy(exact(100), 7))
}

test "staff get the jumps and the odd stations, and recording a jump's cause clears it" {
  with_server(() => {
    post_network()
    id = draft()
    found = json.decode<Review>(staff().get("/solutions/{id}/review").body)
    expect found.unexplained_jumps.map(it => "{it.station} {it.step.date}")
      == ["S3 2022-03-11", "S2 2021-05-15"]
    expect found.unlike_neighbors.map(it => it.station) == ["S1"]
    expect (found.unlike_neighbors[0].difference_mm_per_year.height + 25.0).abs() < 5.0
    expect found.not_compared == ["NEW"]

    station = staff().get("/solutions/{id}/stations/S0")
    expect station.json_at("raw_scatter_mm.east").to_float() is some(raw) and raw > 3.0
    expect station.json_at("scatter_mm.east").to_float() is some(left) and left < 1.8

    _ = change_antenna("S2", start + 500)
    _ = published()
    expect staff().get("/solutions/current/review").int_at("unexplained_jumps.size") == 1
    expect technician().get("/solutions/current/review").status() == 403
    expect anonymous().get("/solutions/current/review").status() == 401
  })
}

test "records that end in outliers are listed in order of station code" {
  with_server(() => {
    for (code, from) in [("B", 190), ("C", 195), ("A", 193)] {
      add_station(code)
      post_record(code, slid(noisy(exact(200), 1), mm(5_000.0), from - 1, 50))
    }

    found = json.decode<Review>(staff().get("/solutions/{draft()}/review").body)
    expect (found.ends_in_outliers else []).map(it => "{it.station} {it.outliers}")
      == ["A 7", "B 10", "C 5"]
  })
}
