import tasks
import server/scenarios { Reply, TestClient, anonymous }
import ./scenes { add_station, center, client, staff, with_server }

with scenarios

fn position(code: Str, date: Str, east: Str = "1.5") -> Text {
  `{"station":"` + code + `","date":"` + date + `","east":` + east + `,"north":2,"height":3}`
}

fn send(from: TestClient, positions: [Text]) -> Reply {
  from.post("/positions", `{"positions":[` + positions.join(",") + "]}")
}

const everything = "/stations/ZIMM/positions?from=1980-01-01&through=2030-01-01"

fn saved() -> List<Text> {
  reply = staff().get(everything)
  json.decode<PositionsReply>(reply.body).positions.map(it => "{it.center} {it.date} {it.east}")
}

test "positions are kept in order, and a repost replaces only that center's" {
  with_server(() => {
    add_station("ZIMM")
    batch = [
      position("ZIMM", "2026-02-01"),
      position("ZIMM", "2026-01-31"),
      position("ZIMM", "2026-01-02"),
    ]
    expect send(center(), batch).int_at("saved") == 3
    expect send(client("graz"), [position("ZIMM", "2026-01-31", "7")]).status() == 200
    expect send(center(), [position("ZIMM", "2026-01-31", "2600000.12345")]).status() == 200
    expect saved() == [
      "bern 2026-01-02 1.5",
      "bern 2026-01-31 2600000.12345",
      "bern 2026-02-01 1.5",
      "graz 2026-01-31 7",
    ]
  })
}

test "one bad position refuses the whole batch, and is named" {
  with_server(() => {
    add_station("ZIMM")
    good = position("ZIMM", "2027-03-01")  // The scene's today.
    for (bad, field) in [
      (position("NONE", "2026-01-01"), "station"),
      (position("ZIMM", "2027-03-02"), "date"),
      (position("ZIMM", "1980-01-05"), "date"),
      (position("ZIMM", "2026-02-30"), "date"),
      (position("ZIMM", "2026-01-01", "1e9"), "east"),
      (good, "date"),
    ] {
      reply = send(center(), [good, bad])
      expect reply.status() == 400 and reply.text_at("field") == "positions[1].{field}"
    }

    expect send(center(), []).status() == 400
    expect saved().is_empty()
    expect send(center(), [good]).status() == 200
  })
}

test "a center withdraws only its own positions, in the period" {
  with_server(() => {
    add_station("ZIMM")
    batch = [
      position("ZIMM", "2026-01-01"),
      position("ZIMM", "2026-01-02"),
      position("ZIMM", "2026-02-01"),
    ]
    for name in ["bern", "graz"] { _ = send(client(name), batch) }
    path = "/stations/ZIMM/positions?from=2026-01-02&through=2026-02-01"
    expect center().delete(path).int_at("withdrawn") == 2
    expect saved() == [
      "bern 2026-01-01 1.5",
      "graz 2026-01-01 1.5",
      "graz 2026-01-02 1.5",
      "graz 2026-02-01 1.5",
    ]
  })
}

test "only centers post positions" {
  with_server(() => {
    add_station("ZIMM")
    expect send(staff(), [position("ZIMM", "2026-01-01")]).status() == 403
    expect send(anonymous(), [position("ZIMM", "2026-01-01")]).status() == 401
    expect staff().delete(everything).status() == 403
    expect anonymous().get(everything).status() == 401
  })
}

test "whatever fails, batches sent at once for one month are each kept whole or not at all" {
  with_server(() => {
    add_station("ZIMM")
    replies = simulate(() => tasks.map_index(3, i => {
      send(center(), [position("ZIMM", "2026-01-1{i}"), position("ZIMM", "2026-02-1{i}")])
    }))

    found = saved()
    for i, reply in replies {
      is_kept = found.has("bern 2026-01-1{i} 1.5")
      expect is_kept == found.has("bern 2026-02-1{i} 1.5")
      if reply.end is :status(200) { expect is_kept }
    }
  })
}
