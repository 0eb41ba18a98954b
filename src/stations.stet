// The routes for the list of stations.
import error
import json { Json }
import server/http { Anyone, Request, Response, Staff }
import server/verbs { Verbs }
import ./geodesy/place { Latitude, Longitude, Place }
import ./state { Code, Name, Station, database }

const max_stations = 5_000

pub fn add_routes(edit router: http.Router<Text>) {
  router.read("GET /stations", list)
  router.write("PUT /stations/:code", put)
}

data StationReply is Json { code: Text, name: Text, latitude: F64, longitude: F64 }
data StationsReply is Json { stations: List<StationReply> }

fn station_reply(code: Str, station: Station) -> StationReply {
  Place { latitude, longitude } = station.place
  StationReply { code, name: station.name, latitude, longitude }
}

fn list(_: Anyone, request: Request) -> StationsReply {
  database.read(request, state => StationsReply {
    stations: state.stations.all().to_list().map(((code, station)) => station_reply(code, station)),
  })
}

data NewStation is Json { name: Name, latitude: Latitude, longitude: Longitude }

// Adds a station, or corrects its name and place.
fn put(caller: Staff<Text>, request: Request, code: Str, new: NewStation) -> Response {
  _ = error.check_field("code", Code.of(code), "must be 1 to 16 capital letters, digits, - or _")
  place = Place { latitude: new.latitude, longitude: new.longitude }
  station = Station { name: new.name, place }
  database.write(request, caller, (state, _) => {
    is_new = not state.stations.has(code)
    if is_new and state.stations.size() >= max_stations {
      fail error.conflict(code: "too_many_stations")
    }

    state.stations.put(code, station)
    http.json_of(if is_new { 201 } else { 200 }, station_reply(code, station))
  })
}
