import server/scenarios { anonymous, kill, start }
import ./scenes { add_station, client, staff, with_server }

with scenarios

const zimmerwald = `{"name":"Zimmerwald","latitude":46.877,"longitude":7.465}`

test "a station can be corrected, and survives a crash" {
  with_server(() => {
    add_station("ZIMM")
    expect staff().put("/stations/ZIMM", zimmerwald).status() == 200
    kill()
    start([])
    expect anonymous().get("/stations").json_at("stations")
      == `[{"code":"ZIMM","name":"Zimmerwald","latitude":46.877,"longitude":7.465}]`
  })
}

test "a station needs a proper code and place, and a staff token" {
  with_server(() => {
    expect staff().put("/stations/zimm", zimmerwald).status() == 400
    expect staff().put("/stations/ZIMM", zimmerwald.replace("46.877", "91")).status() == 400
    expect anonymous().put("/stations/ZIMM", zimmerwald).status() == 401
    expect client("stranger").put("/stations/ZIMM", zimmerwald).status() == 401
    expect anonymous().get("/stations").int_at("stations.size") == 0
  })
}
