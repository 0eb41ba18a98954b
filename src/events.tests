import server/scenarios { anonymous }
import ./scenes { add_station, center, staff, technician, with_server }

with scenarios

const new_antenna = `{"station":"ZIMM","date":"2024-05-06","equipment":"antenna","note":"TRM59800"}`
const quake = `{"date":"2024-06-01","latitude":46,"longitude":8,"magnitude":6}`

fn count_at(code: Str) -> Int {
  anonymous().get("/events?station={code}").int_at("events.size")
}

test "an equipment change belongs to one station, until it's withdrawn" {
  with_server(() => {
    for code in ["ZIMM", "WAB2"] { add_station(code) }
    id = technician().post("/equipment-changes", new_antenna).text_at("id")
    expect anonymous().get("/events").text_at("events.0.note") == "TRM59800"
    expect count_at("ZIMM") == 1 and count_at("WAB2") == 0
    expect technician().delete("/events/{id}").status() == 204
    expect technician().delete("/events/{id}").status() == 404
    expect count_at("ZIMM") == 0
  })
}

test "a magnitude 6 earthquake reaches 162 km, unless it's given a radius" {
  with_server(() => {
    add_station("NEAR", latitude: 47.45)
    add_station("FAR", latitude: 47.47)
    expect technician().post("/earthquakes", quake).status() == 201
    expect count_at("NEAR") == 1 and count_at("FAR") == 0
    expect staff().post("/earthquakes", quake.replace("}", `,"radius_km":170}`)).status() == 201
    expect count_at("NEAR") == 2 and count_at("FAR") == 1
  })
}

test "an event needs a known station, a past date and a technician" {
  with_server(() => {
    expect technician().post("/equipment-changes", new_antenna).text_at("error")
      == "unknown_station"
    expect technician().post("/earthquakes", quake.replace("2024", "2042")).text_at("error")
      == "bad_date"
    expect center().post("/earthquakes", quake).status() == 403
    expect anonymous().post("/earthquakes", quake).status() == 401
    expect technician().put("/stations/ZIMM", `{"name":"Z","latitude":1,"longitude":1}`).status()
      == 403
    expect anonymous().get("/events").int_at("events.size") == 0
  })
}
