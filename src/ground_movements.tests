// Follows a station that slides with no earthquake, from its days and confirmations to what a
// surveyor is told. It's posted from 2014 through 2024, and moves 20 mm a year east, with 1 mm of
// daily noise.
import json
import server/scenarios { Reply, kill }
import ./geodesy/series { Sample }
import ./geodesy/synthetic { crept, mm, shifted, slid, start }
import ./scenes {
  change_antenna, confirm, mark_creep, position_on, post_record, published, record_earthquake,
  replies_of, staff, technician, with_server,
}
import ./steady_station {
  day_of, expect_doubt, has_east_sigma, has_true_rate, steps_of, expect_true_ground, has_no_jump,
  has_step, is_true, post, solved, station, steady, warnings_on,
}

with scenarios

// It slides `east` millimeters on each of `dates`.
fn sliding(east: F64, dates: [Str] = ["2020-01-01"]) -> List<Sample> {
  var real = steady()
  for date in dates { real = shifted(real, mm(east), day_of(date) - start) }
  real
}

fn causes(found: Reply) -> List<Text> {
  List.filled_by(found.int_at("steps.size"), k => found.text_at("steps.{k}.cause"))
}

fn is_confirmed_by(found: Reply, ids: List<Text>) -> Bool {
  causes(found) == ["confirmed"]
    and found.json_at("steps.0.is_ground_movement") == "true"
    and found.json_at("steps.0.events") == json.encode(ids)
}

const around_slide: [Str] = ["2019-12-31", "2020-01-01", "2024-12-31"]

fn positions(kind: Str) -> List<Text> { around_slide.map(date => position_on(date).json_at(kind)) }

test "a confirmed slide counts in the ground, and changes nothing that was fitted" {
  with_server(() => {
    post(sliding(300.0))
    (before, measured) = (solved(), positions("measured"))
    id = confirm("ZIMM", "2020-01-01")
    found = solved()
    expect is_confirmed_by(found, [id]) and has_step(found, 0, "confirmed", mm(300.0))
    expect has_no_jump()
    for date in around_slide {
      expect_true_ground(date, sliding(300.0))
      expect has_east_sigma(date, 0.5, 0.49)
    }

    expect found.json_at("days.used") == `[{"from":"2014-01-01","through":"2024-12-31"}]`
    for path in ["rate", "days"] { expect found.json_at(path) == before.json_at(path) }
    expect positions("measured") == measured
  })
}

test "a slow slide's jumps add up to all of it" {
  with_server(() => {
    real = slid(steady(), mm(60.0), 0, 60)
    post(real)
    _ = confirm("ZIMM", "2019-12-20", "2020-03-15")
    found = causes(solved())
    expect found.size > 1 and found.all(cause => cause == "confirmed") and has_no_jump()
    expect_true_ground("2024-12-31", real)
  })
}

test "a confirmation covers the steps on both of its ends, and none beyond" {
  with_server(() => {
    dates = ["2020-01-01", "2020-01-21", "2020-02-10"]
    post(sliding(50.0, dates))
    id = confirm("ZIMM", "2020-01-01", "2020-01-21")
    expect causes(solved()) == ["confirmed", "confirmed", "unexplained"]
    review = staff().get("/solutions/current/review")
    expect review.int_at("unexplained_jumps.size") == 1
      and review.text_at("unexplained_jumps.0.step.date") == "2020-02-10"
    expect_true_ground("2020-02-01", sliding(50.0, dates))
    expect is_true("2024-12-31", sliding(50.0, dates[..2]))
    expect warnings_on("2024-12-31") == `["after_doubtful_step"]`
    expect has_east_sigma("2024-12-31", 50.0, 2.0)

    withdraw(id)
    _ = confirm("ZIMM", "2020-01-02", "2020-01-20")
    expect causes(solved()) == ["unexplained", "unexplained", "unexplained"]
  })
}

fn withdraw(id: Str) { expect technician().delete("/events/{id}").status() == 204 }

test "a step in an outage is confirmed by its own date, and the outage stays unsure" {
  with_server(() => {
    real = sliding(300.0)
    post(real.filter(it => not (day_of("2019-12-22") <= it.day <= day_of("2020-01-10"))))
    unconfirmed = replies_of(published())
    _ = confirm("ZIMM", "2020-01-01")
    expect replies_of(published()) == unconfirmed

    id = confirm("ZIMM", "2020-01-01", "2020-01-11")
    found = solved()
    expect is_confirmed_by(found, [id]) and found.text_at("steps.0.date") == "2020-01-11"
    expect warnings_on("2020-01-05") == `["during_step"]`
    expect has_east_sigma("2020-01-05", 300.0, 2.0)
    expect_true_ground("2020-01-11", real)
  })
}

test "overlapping confirmations count a step once, at their own station, until they're withdrawn" {
  with_server(() => {
    for code in ["ZIMM", "WAB2"] { post(sliding(300.0), code: code) }
    first = confirm("ZIMM", "2020-01-01")
    expect is_confirmed_by(solved(), [first]) and causes(station("WAB2")) == ["unexplained"]
    ground = positions("ground")

    second = confirm("ZIMM", "2020-01-01", "2020-12-31")
    expect is_confirmed_by(solved(), [first, second]) and causes(station("WAB2")) == ["unexplained"]
    expect positions("ground") == ground

    withdraw(first)
    expect is_confirmed_by(solved(), [second]) and causes(station("WAB2")) == ["unexplained"]

    withdraw(second)
    expect causes(solved()) == ["unexplained"] and causes(station("WAB2")) == ["unexplained"]
    expect station().int_at("steps.0.events.size") == 0
  })
}

test "a step lists its confirmations as they were recorded, whatever their dates" {
  with_server(() => {
    post(sliding(300.0))
    ids = ["2019-07-01", "2020-01-01", "2014-01-01", "2019-07-01"].map(
      date => confirm("ZIMM", date, "2020-01-01")
    )
    expect is_confirmed_by(solved(), ids)
  })
}

test "confirming changes nothing at an earthquake's step, or outside the record" {
  with_server(() => {
    post(sliding(500.0))
    _ = record_earthquake("2020-01-01")
    unconfirmed = replies_of(published())
    _ = (confirm("ZIMM", "2020-01-01", "2020-12-31"), confirm("ZIMM", "2010-01-01", "2010-12-31"))
    expect replies_of(published()) == unconfirmed and causes(station()) == ["earthquake"]
    expect warnings_on("2009-06-01") == `["outside_record"]`
  })
}

test "confirming only casts doubt on a step that has an antenna change or a handover in it" {
  cause = each("equipment", "equipment_and_earthquake", "handover")
  with_server(() => {
    if cause == "handover" {
      post(steady(), through: "2019-12-31")
      post_record("ZIMM", sliding(40.0).filter(it => it.day >= start), from: "graz")
    } else {
      post(sliding(40.0))
      _ = change_antenna("ZIMM", start)
    }

    if cause == "equipment_and_earthquake" { _ = record_earthquake("2020-01-01") }
    unconfirmed = published()
    _ = confirm("ZIMM", "2019-12-01", "2020-12-31")
    confirmed = published()
    before_step: [Str] = ["2009-06-01", "2019-12-31"]
    expect replies_of(confirmed, before_step) == replies_of(unconfirmed, before_step)
    expect causes(station()) == [cause]
    if cause == "equipment_and_earthquake" {
      expect replies_of(confirmed) == replies_of(unconfirmed)
    }

    expect_doubt("2024-12-31", steady(), 40.0)
  })
}

test "a published solution's replies outlast confirming, withdrawing and a restart" {
  with_server(() => {
    post(sliding(300.0))
    before = published()
    unconfirmed = replies_of(before)
    id = confirm("ZIMM", "2020-01-01")
    after = published()
    confirmed = replies_of(after)
    expect confirmed != unconfirmed and replies_of(before) == unconfirmed

    withdraw(id)
    kill()
    scenarios.start([])
    expect replies_of(before) == unconfirmed and replies_of(after) == confirmed
  })
}

// It slides 300 mm on 2020-01-01, and a new antenna adds 40 mm on `date`.
fn post_with_change(date: Str) {
  post(shifted(sliding(300.0), mm(40.0), day_of(date) - start))
  _ = change_antenna("ZIMM", day_of(date))
}

test "a confirmed slide in an antenna change's step is left out, and the position says so" {
  with_server(() => {
    post_with_change(each("2020-01-04", "2020-01-01", "2019-12-28"))
    (before, measured) = (solved(), positions("measured"))
    expect causes(before) == ["equipment"] and has_step(before, 0, "equipment", mm(340.0))
    expect before.json_at("steps.0.is_ground_movement") == "false"
    expect warnings_on("2024-12-31") == "[]"

    for through in ["2020-01-01", "2020-12-31"] {
      _ = confirm("ZIMM", "2020-01-01", through)
      expect solved().json_at("steps") == before.json_at("steps") and has_no_jump()
      expect positions("measured") == measured
      expect_doubt("2024-12-31", steady(), 340.0)
      expect_true_ground("2019-12-31", steady())
    }
  })
}

test "an antenna change's step is in doubt from the confirmed date, on either side of its own" {
  changed = each("2020-01-04", "2019-12-28")
  with_server(() => {
    post_with_change(changed)
    _ = confirm("ZIMM", "2020-01-01")
    expect steps_of(solved()) == ["equipment {changed}"]
    expect_true_ground("2019-12-31", steady())
    for date in ["2020-01-01", "2020-01-02"] { expect_doubt(date, steady(), 340.0) }
  })
}

test "a confirmed antenna change amid creep is in doubt, and the creep still counts" {
  real = crept(sliding(500.0), mm(100.0), 30.0, 0)
  with_server(() => {
    post(shifted(real, mm(40.0), day_of("2020-06-01") - start))
    expect mark_creep(record_earthquake("2020-01-01")).status() == 200
    _ = (change_antenna("ZIMM", day_of("2020-06-01")), confirm("ZIMM", "2020-06-01"))
    found = solved()
    expect causes(found) == ["earthquake", "equipment"] and has_true_rate(found)
    expect_true_ground("2020-05-31", real)
    expect_doubt("2024-12-31", real, 40.0)
  })
}

test "an antenna change after a slide is doubtful only if it's confirmed too" {
  with_server(() => {
    post_with_change("2020-04-10")
    _ = confirm("ZIMM", "2020-01-01")
    expect causes(solved()) == ["confirmed", "equipment"]
    expect_true_ground("2024-12-31", sliding(300.0))
    ground = position_on("2024-12-31").json_at("ground.position_m")

    _ = confirm("ZIMM", "2020-01-01", "2020-12-31")
    expect causes(solved()) == ["confirmed", "equipment"]
    expect position_on("2024-12-31").json_at("ground.position_m") == ground
    expect_doubt("2024-12-31", sliding(300.0), 40.0)
  })
}

test "a confirmed slide in a handover's step is left out, and the position says so" {
  with_server(() => {
    post(steady(), through: "2019-12-31")
    post(sliding(308.0), from: "2020-01-01", center: "graz")
    _ = confirm("ZIMM", "2020-01-01")
    expect causes(solved()) == ["handover"]
    expect_doubt("2024-12-31", steady(), 308.0)
  })
}
