# How Survey Stations Move

An HTTP service that turns daily positions of fixed survey stations into ground movement rates. It
removes the daily wobble that the network shares, and fits each station's steady motion, seasons and
steps. Staff review a draft solution and publish it. Surveyors then ask it for a station's position
on any date, with its uncertainty.

## Running it
Build it with `stet build`. Each kind of caller has a list of `name:token` pairs, separated by
commas. A center's positions are kept under its name.

    export STAFF_TOKENS=sam:staff-token-0123456789
    export TECHNICIAN_TOKENS=tess:technician-token-0123456789
    export CENTER_TOKENS=bern:center-token-0123456789
    tmp/main

It listens on `HOST` (127.0.0.1) and `PORT` (8080), and keeps its data in the folder `DATA` (data).
In another terminal:

    as() { role=$1 path=$2; shift 2; curl -s "127.0.0.1:8080$path" -H "authorization: Bearer $role-token-0123456789" "$@"; }

    as staff /stations/ZIMM -X PUT --json '{"name": "Zimmerwald", "latitude": 46.877, "longitude": 7.465}'
    as center /positions --json '{"positions": [
      {"station": "ZIMM", "date": "2026-03-01", "east": 2602030.741, "north": 1191775.032, "height": 906.551},
      {"station": "ZIMM", "date": "2026-03-03", "east": 2602030.742, "north": 1191775.031, "height": 906.592}]}'
    as technician /equipment-changes --json '{"station": "ZIMM", "date": "2026-03-02", "equipment": "antenna"}'
    id=$(as staff /solutions --json '{"title": "March 2026"}' | cut -d'"' -f4)
    sleep 1
    as staff /solutions/$id/review
    as staff /solutions/$id/publish -X POST
    curl -s '127.0.0.1:8080/solutions/current/stations/ZIMM/position?date=2026-03-03'

The last reply has two positions. `ground` moves only with steady motion, the seasons and recorded
earthquakes, so its height is still 906.551. `measured` is what that day's equipment would report,
906.592. Each has `sigma_mm`, one standard deviation.

## Routes
Bodies are JSON. Positions are in meters, on whichever grid a station's centers share, and dates are
in UTC. Every length in a reply but a raw position has its unit in its name.

| Route | Who | What |
|-|-|-|
| `PUT /stations/:code` | staff | Adds or corrects a station: `name`, `latitude`, `longitude` |
| `GET /stations` | anyone | |
| `POST /positions` | center | Up to 10,000 `positions`, saved all or none. A repost replaces that center's day |
| `GET /stations/:code/positions?from=&through=` | any token | Every center's, as posted |
| `DELETE /stations/:code/positions?from=&through=` | center | Withdraws its own |
| `POST /equipment-changes` | technician, staff | `station`, `date`, `equipment` (`antenna`, `radome`, `receiver` or `other`), and optionally `note` |
| `POST /earthquakes` | technician, staff | `date`, `latitude`, `longitude`, `magnitude`, and optionally `radius_km` and `note` |
| `GET /events?station=&cursor=` | anyone | Both kinds, in pages. Pass `next` as the `cursor` |
| `DELETE /events/:id` | technician, staff | Withdraws one |
| `POST /solutions` | staff | `title`. Its `status` goes from `computing` to `draft`, or `failed` |
| `GET /solutions/:id/review` | staff | Unexplained jumps, and stations that move unlike their neighbors |
| `POST /solutions/:id/publish` | staff | Makes a draft public and final |
| `DELETE /solutions/:id` | staff | Any that isn't published |
| `GET /solutions`, `GET /solutions/:id` | anyone | Only staff see those that aren't published |
| `GET /solutions/:id/rates` | anyone | Each station's yearly rate, or null |
| `GET /solutions/:id/stations/:code` | anyone | Its rate, seasons and steps, and the days used and left out |
| `GET /solutions/:id/stations/:code/position?date=` | anyone | |
| `GET /healthz` | anyone | |

In a `GET`, the id `current` means the solution that was published last. To get the same answer
again, use the id in the reply. A position's `warnings` can be:

| Warning | Meaning |
|-|-|
| `outside_record` | The date is before the first day that was used, or after the last |
| `no_rate` | The station has no rate, so outside its record it's held at the nearer end |
| `during_step` | The station may have been on either side of a step, whose size is added to the uncertainty |
| `after_doubtful_step` | An earlier step may have been the ground's. It's left out of `ground`, and added to its uncertainty |
| `unmeasured_earthquake`, `unmeasured_equipment_change` | One lies between the record and the date. The uncertainty doesn't cover it |

## Size
All data is kept in memory. 1,000 stations with 30 years each took 350 MB on disk, and a solution
of them took 11 seconds and 2.7 GB of memory at its peak. `slow/national.sh` repeats that. Each
solution that's kept adds some kilobytes for each station.

## What's proved
- A step with a recorded equipment change in it is never added to the ground's position, or labeled
  as ground movement. That the step's size doesn't reach the rate or the rest of the fit is only
  tested.
- No rate is given unless the first and last days used span 913 days. Withholding one that's tangled
  with the seasons is only tested.
- No request or job changes, adds to or removes a published solution's stored results. That the
  replies are the same, even after a power failure, is only tested.
- A solution's stored list of used days is exactly the days of the station's final fit. Writing them
  as dates, and the lists of days left out, are only tested.
- A draft is published only at the count of event changes that it's stamped with. That each change
  is counted, and that the stamp is right, are only tested.

The proofs about stored data assume that the store's library works as it says.

## What's checked at run time
Each change is refused unless its caller may make it: a center its own positions, technicians and
staff events, and staff stations and publishing.

## What's only tested
All of the numerical work: the fit, the wobble, outliers, jumps, neighbors and uncertainties. It's
tested on made-up records whose true motion is known, and hasn't been tried on real ones. Over
hundreds of noisy records, the typical error is 0.75 to 1.25 times the stated uncertainty.
