import sim
import tasks
import server/scenarios { Reply, anonymous, becomes_true }
import ./geodesy/synthetic { exact, start }
import ./scenes {
  add_station, center, change_antenna, confirm, draft, mark_creep, unmark_creep, post_record,
  published, record_earthquake, staff, status_of, technician, with_server,
}

with scenarios

fn with_one_station(scene: fn()) {
  with_server(() => {
    add_station("ZIMM")
    post_record("ZIMM", exact(20))
    scene()
  })
}

fn try_to_publish(id: Str) -> Reply { staff().post("/solutions/{id}/publish", "") }

test "a draft is for staff alone, until it's published and becomes the current solution" {
  with_one_station(() => {
    id = draft()
    for outsider in [anonymous(), center(), technician()] {
      expect outsider.get("/solutions/{id}").status() == 404
      expect outsider.get("/solutions").int_at("solutions.size") == 0
      expect outsider.post("/solutions/{id}/publish", "").status() is 401 | 403
    }

    expect anonymous().get("/solutions/current").status() == 404
    expect try_to_publish(id).text_at("status") == "published"
    expect anonymous().get("/solutions/current").text_at("id") == id

    newer = published()
    expect anonymous().get("/solutions/current").text_at("id") == newer
    expect try_to_publish(id).text_at("error") == "not_a_draft"
    expect anonymous().get("/solutions").text_at("solutions.1.id") == id
  })
}

// Every reply that someone who isn't staff can get about the solution `id`, or the current one.
fn outsiders_replies(id: Str) -> List<Text> {
  var replies = List<Reply>()
  for outsider in [anonymous(), center(), technician()] {
    replies.push(outsider.get("/solutions"))
    for path in ["/solutions/{id}", "/solutions/current"] {
      for rest in [
        "", "/rates", "/review", "/stations/ZIMM", "/stations/ZIMM/position?date=2020-01-05",
      ] {
        replies.push(outsider.get("{path}{rest}"))
      }

      replies.push(outsider.post("{path}/publish", ""))
      replies.push(outsider.delete(path))
    }
  }

  replies.map(reply => "{reply.status()} {reply.body}")
}

test "only staff can tell a draft from a solution that doesn't exist" {
  with_one_station(() => {
    if each(false, true) { _ = published() }
    without = outsiders_replies("0123456789abcdef0123456789abcdef")
    post_record("ZIMM", exact(40))
    id = draft()
    expect outsiders_replies(id) == without
    expect try_to_publish(id).status() == 200
    expect outsiders_replies(id) != without
  })
}

test "a draft can be deleted, and a published solution can't" {
  with_one_station(() => {
    (kept, dropped) = (published(), draft())
    expect staff().delete("/solutions/{kept}").status() == 409
    expect staff().delete("/solutions/{dropped}").status() == 204
    expect staff().get("/solutions").int_at("solutions.size") == 1
  })
}

test "a draft goes stale when an event is added or withdrawn, or a station is moved" {
  with_one_station(() => {
    first = draft()
    event_id = change_antenna("ZIMM", start + 10)
    expect try_to_publish(first).text_at("error") == "stale_draft"

    second = draft()
    expect technician().delete("/events/{event_id}").status() == 204
    expect try_to_publish(second).text_at("error") == "stale_draft"

    third = draft()
    expect staff().put("/stations/ZIMM", `{"name":"Z","latitude":1,"longitude":1}`).status() == 200
    expect try_to_publish(third).text_at("error") == "stale_draft"

    fourth = draft()
    add_station("WAB2")
    post_record("ZIMM", exact(30))
    expect try_to_publish(fourth).status() == 200
  })
}

test "a draft goes stale when an earthquake is marked, marked again or unmarked" {
  with_one_station(() => {
    id = record_earthquake("2020-01-10")
    for body in [`{}`, `{"radius_km":50}`, `{"radius_km":50}`] {
      earlier = draft()
      expect mark_creep(id, body).status() == 200
      expect try_to_publish(earlier).text_at("error") == "stale_draft"
    }

    marked = draft()
    expect unmark_creep(id).status() == 204
    expect try_to_publish(marked).text_at("error") == "stale_draft"

    last = draft()
    expect unmark_creep(id).status() == 404 and mark_creep(id, `{"radius_km":999}`).status() == 400
    expect try_to_publish(last).status() == 200
  })
}

test "a draft goes stale when ground movement is confirmed, or that's withdrawn" {
  with_one_station(() => {
    first = draft()
    event_id = confirm("ZIMM", "2020-01-10")
    expect try_to_publish(first).text_at("error") == "stale_draft"

    second = draft()
    expect technician().delete("/events/{event_id}").status() == 204
    expect try_to_publish(second).text_at("error") == "stale_draft"
  })
}

test "a solution with no stations isn't published" {
  with_server(() => {
    expect try_to_publish(draft()).text_at("error") == "empty_draft"
  })
}

test "when a draft is published and deleted at once, only one succeeds" {
  with_one_station(() => {
    id = draft()
    statuses = simulate(only: [], () => tasks.map_index(2, i => {
      if i == 0 { try_to_publish(id).status() } else { staff().delete("/solutions/{id}").status() }
    }))

    expect statuses == [200, 409] or statuses == [404, 204]
  })
}

fn lists_a_step(id: Str) -> Bool {
  staff().get("/solutions/{id}/stations/ZIMM").int_at("steps.size") == 1
}

test "a change that's recorded during a computation is in the draft, or else stops it" {
  with_one_station(() => {
    replies = simulate(only: [], () => tasks.map_index(2, i => {
      if i == 0 {
        return staff().post("/solutions", `{"title":"Test"}`).text_at("id")
      }

      scenarios.wait(Duration.from_ms(Sim.below(20)))
      change_antenna("ZIMM", start + 10)
    }))

    id = replies[0]
    expect becomes_true(1m, () => status_of(id) == "draft")
    expect try_to_publish(id).status() == if lists_a_step(id) { 200 } else { 409 }
  })
}

test "whatever fails, a solution that was asked for is computed whole, once" {
  with_server(() => {
    // More stations than one change saves.
    for i in 0..12 {
      add_station("S{i}")
      post_record("S{i}", exact(3))
    }

    asker = staff().with_header("idempotency-key", "k")
    simulate(() => {
      _ = asker.post("/solutions", `{"title":"Test"}`)
      scenarios.wait(1s)
    })

    id = asker.post("/solutions", `{"title":"Test"}`).text_at("id")
    expect becomes_true(30m, () => status_of(id) == "draft")
    expect staff().get("/solutions").int_at("solutions.size") == 1
    expect staff().get("/solutions/{id}/rates").int_at("stations.size") == 12
    expect try_to_publish(id).status() == 200
  })
}
