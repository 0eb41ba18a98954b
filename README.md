# How Survey Stations Move

This is an HTTP service for a mapping agency that wants to know how its fixed survey stations move.
It turns their daily positions into yearly rates of ground movement, and gives a station's position
on any date, with its uncertainty.

Processing centers post the positions, and technicians record equipment changes and earthquakes.
Staff then ask for a *solution*. The service removes the daily *wobble* that the whole network
shares, and fits each station's steady motion, its seasons, its sudden *steps* and any *creep* after
earthquakes. Staff review the draft and publish it. Surveyors can then read it without signing in,
and its answers never change.

## Running it
Build the service and start it. Each kind of caller has a list of `name:token` pairs, separated by
commas, and a center's positions are kept under its name.

    stet build
    export STAFF_TOKENS=sam:staff-token-0123456789
    export TECHNICIAN_TOKENS=tess:technician-token-0123456789
    export CENTER_TOKENS=bern:center-token-0123456789
    tmp/main

It listens on `HOST` (127.0.0.1) and `PORT` (8080), and keeps its data in the folder `DATA` (data).

## A first solution
Run this in another terminal. It needs curl and Python 3. It adds a station and posts four made-up
years, in which the station moves 20 mm a year east, and a new antenna makes it seem 40 mm higher. It
then records that change, and computes, reviews and publishes a solution.

    as() { role=$1 route=$2; shift 2; curl -s -w '\n' "127.0.0.1:8080$route" -H "authorization: Bearer $role-token-0123456789" "$@"; }

    as staff /stations/ZIMM -X PUT --json '{"name": "Zimmerwald", "latitude": 46.877, "longitude": 7.465}'
    python3 -c 'import datetime, json; print(json.dumps({"positions": [
      {"station": "ZIMM", "date": str(datetime.date(2022, 1, 1) + datetime.timedelta(day)),
       "east": 2602030 + 0.02 * day / 365.25, "north": 1191775, "height": 906.5 if day < 730 else 906.54}
      for day in range(1461)]}))' | as center /positions --json @-
    as technician /equipment-changes --json '{"station": "ZIMM", "date": "2024-01-01", "equipment": "antenna"}'

    id=$(as staff /solutions --json '{"title": "2022 to 2025"}' | cut -d'"' -f4)
    while as staff /solutions/$id | grep -q computing; do sleep 1; done
    as staff /solutions/$id/review
    as staff /solutions/$id/publish -X POST

Anyone can now ask for the rates, or for a position:

    curl -s -w '\n' '127.0.0.1:8080/solutions/current/rates'
    curl -s -w '\n' '127.0.0.1:8080/solutions/current/stations/ZIMM/position?date=2025-01-01'

The first reply gives the station's rate as `"mm_per_year":{"east":20,"north":0,"height":0}`. The
second has two positions. `ground` moves only with steady motion, the seasons, recorded earthquakes,
their creep and confirmed steps. It's tied to the equipment on the first day that was used, so its
height is still 906.5. `measured` is what that date's equipment would report, which is 906.54. Each
has `sigma_mm`, which is one standard deviation.

## Routes
Bodies are JSON. Positions are in meters, on whichever grid a station's centers share, and dates are
in UTC. Every length in a reply but a raw position has its unit in its name.

| Route | Who | What |
|-|-|-|
| `PUT /stations/:code` | staff | Adds or corrects a station: `name`, `latitude`, `longitude` |
| `GET /stations` | anyone | Lists the stations |
| `POST /positions` | center | Up to 10,000 `positions`, saved all or none. A repost replaces that center's day |
| `GET /stations/:code/positions?from=&through=` | any token | Every center's, as posted |
| `DELETE /stations/:code/positions?from=&through=` | center | Withdraws its own |
| `POST /equipment-changes` | technician, staff | `station`, `date`, `equipment` (`antenna`, `radome`, `receiver` or `other`), and optionally `note` |
| `POST /earthquakes` | technician, staff | `date`, `latitude`, `longitude`, `magnitude`, and optionally `radius_km` and `note` |
| `PUT /earthquakes/:id/creep` | technician, staff | Marks it as creeping. Optionally `radius_km`, which defaults to its own and can't exceed it |
| `DELETE /earthquakes/:id/creep` | technician, staff | Unmarks it |
| `POST /ground-movements` | technician, staff | Confirms that the ground moved: `station`, `date`, and optionally `through` and `note` |
| `GET /events?station=&cursor=` | anyone | Lists all three kinds as they were recorded, 500 to a page. Pass `next` as the `cursor` |
| `DELETE /events/:id` | technician, staff | Withdraws one |
| `POST /solutions` | staff | `title`. Its `status` goes from `computing` to `draft`, or `failed` |
| `GET /solutions/:id/review` | staff | Unexplained jumps, stations that move unlike their neighbors, and records that end in outliers |
| `POST /solutions/:id/publish` | staff | Makes a draft public and final |
| `DELETE /solutions/:id` | staff | Any that isn't published |
| `GET /solutions`, `GET /solutions/:id` | anyone | Only staff see those that aren't published |
| `GET /solutions/:id/rates` | anyone | Each station's yearly rate, or null |
| `GET /solutions/:id/stations/:code` | anyone | Its rate, seasons, steps and any creep, and the days used and left out |
| `GET /solutions/:id/stations/:code/position?date=` | anyone | Its `ground` and `measured` positions, and any `warnings` |
| `GET /healthz` | anyone | Answers while the service is up |

In a `GET`, the id `current` means the solution that was published last. To get the same answer
again, use the id in the reply. A position's `warnings` can be:

| Warning | Meaning |
|-|-|
| `outside_record` | The date is before the first day that was used, or after the last |
| `no_rate` | The station has no rate, so outside its record it's held at the nearer end |
| `during_step` | The station may have been on either side of a step, whose size is added to the uncertainty |
| `after_doubtful_step` | An earlier step may have been the ground's. It's left out of `ground`, and added to its uncertainty |
| `unmeasured_earthquake`, `unmeasured_equipment_change` | One lies between the record and the date. The uncertainty doesn't cover it |
| `unmeasured_creep` | The latest creep to have begun had too few days to be fitted. The uncertainty doesn't cover it |
| `ends_in_outliers` | The record ends in four or more outliers, from this date or before. The uncertainty doesn't cover any movement in them |

## Rates, steps and drafts
A station gets a rate once its used days span two and a half years, with each outage counted as 30
days at most. Until then its `no_rate_reason` is `record_too_short`. The reason is
`tangled_with_seasons` if fitting the seasons more than doubles the rate's variance, as when steps cut
a record into pieces of about a year.

Each step in a station's record has one of these causes:

| `cause` | What happened | Does it count in `ground`? |
|-|-|-|
| `earthquake` | A recorded earthquake reached the station | Yes |
| `equipment` | An equipment change was recorded | No |
| `handover` | Another center took over the record | No |
| `equipment_and_earthquake` | An earthquake shares its step with one of those two | No |
| `unexplained` | The record steps where nothing was recorded. This is a *jump* | No |
| `confirmed` | It's a jump that someone has confirmed as ground movement | Yes |

The review lists the jumps. Record the event that explains each one, and ask for a new solution. A
draft goes *stale*, and can't be published, if an event is added, withdrawn, marked or unmarked, or a
station is corrected, after its computation began. New positions don't make it stale.

## Creep
After a large earthquake the ground keeps sliding for years, ever more slowly. To allow for that,
mark the earthquake:

    as technician /earthquakes/$quake_id/creep -X PUT --json '{"radius_km": 100}'

The event then shows `creep_radius_km`. At most 20 are marked at once, and marking or unmarking one
makes drafts stale. Published solutions stay as they are.

At each station within that radius, creep adds size × ln(1 + t / pace), where t is the days since
the earthquake. A solution finds the size for each axis, and the one pace from 1 to 1,000 days, that
fit the station best, even if its record begins after the earthquake. Several earthquakes' creeps
add up, and those of one date count as one. The station's reply lists them in `creep`, each with its
`date`, `event_ids`, `pace_days`, `size_mm` and that size's `sigma_mm`.

- A creep is fitted only if 30 of the record's days, used or not, lie after its date and before the
  next creep's. Otherwise positions warn `unmeasured_creep` from its date until a fitted one begins.
  So marking an aftershock within a month leaves the main earthquake's creep unfitted.
- Creep counts in both `ground` and `measured`. It runs on through equipment changes, handovers and
  outages, and counts even if the earthquake's own step is `equipment_and_earthquake`.
- Outside the record it follows the same curve, unless the station has no rate and so is held.
- A rate is the steady motion without creep. If fitting creep multiplies its variance by over 25, it's
  withheld as `tangled_with_creep`, as it usually is where a record begins long after the earthquake.
  `record_too_short` and `tangled_with_seasons` come first.
- Uncertainties include the errors of both size and pace.

## Confirming that the ground moved
Ground also moves without earthquakes. Such a *slide* shows as unexplained jumps, which are left out of
`ground`. If the review shows ten at a station that really slid in January and February, say so:

    as technician /ground-movements --json '{"station": "ZIMM", "date": "2019-12-20",
      "through": "2020-03-15", "note": "Landslide"}'

That records an event of kind `ground_movement`, and makes drafts stale. `through` defaults to `date`,
and can't be before it. In the next solution, each of that station's jumps whose `date` is in those
dates, both ends included:
- has the cause `confirmed`, is ground movement, and lists in `events` the confirmations that cover
  it, in the order they were recorded
- counts in `ground`, once, with only its fitted error in the uncertainty
- doesn't give `after_doubtful_step`, though it can still give `during_step`
- leaves the review.

Take the dates from the review. A jump is dated on the first day used after it, so one in an outage
is dated at the outage's end, and confirming just the day of the slide does nothing.

A step with an equipment change or a handover in it still isn't ground movement, since the two can't
be separated. An `equipment` or `handover` step is *doubtful* if a confirmation covers any date after
its `last_day_before`, up to and including its `first_day_after`. It stays out of `ground`, but from
the first such date on it gives `after_doubtful_step`, and adds its size to `ground`'s uncertainty,
once. The step's own fields and the review stay as they are.

Otherwise a confirmation makes no warning. It makes no step, costs no day, and changes no rate or
`measured` position. Confirmations may overlap. `DELETE /events/:id` withdraws one, and published
solutions stay as they are.

A slide that takes months or years is followed by a row of jumps, and spoils neither the rate nor the
positions before it. The limits below say when it's too slow or too long for that.

## Several centers
Each center has a bias of its own. A station's coordinates follow its *reference*, whose own bias
isn't in the uncertainty. That's the center whose record there begins first, among those with at
least 30 days, or among all if none has. A tie goes to the name that sorts first.

Centers that share 10 days, directly or through others, form a *group*, and are shifted to agree. A
day that several groups have takes the position of the reference's group, or else of the group that
began first, with ties by name.

If one center of a group shifts, as after a change of its software, the dates before that still follow
the reference, whichever center it was. Nobody can tell which is right afterwards, so the shift may be
an unexplained jump, after which positions warn `after_doubtful_step`.

Where 30 or more of the record's days in a row come from one group that isn't the reference's, each
end of that stretch is a *handover*, unless the record ends there. Missing days don't break a
stretch. A handover gets a step with the cause `handover`, dated on the first day used after it,
which counts in `measured` and never in `ground`. With no used day between it and a recorded event,
they share one step: `equipment`, or `equipment_and_earthquake` if there's an earthquake.

## Bad days
However bad days are mixed with good ones within a month, they spoil neither the rate nor earlier
positions. If they never run to four in a row, they're all outliers and make no step. Good days among
them may be left out too. Four or more in a row that agree are taken for a jump, and a jump back.

A fast slide's days are outliers too. So if a record ends in four or more outliers in a row, the review
lists it in `ends_in_outliers`, in order of station code, with `station`, `from` (the first one's date)
and `outliers` (how many). Missing days and events' days neither count nor break the run. Positions on
and after `from` warn `ends_in_outliers`, last among their warnings, even if those dates are confirmed.

Nothing can check a day that's alone between two equipment changes, earthquakes or handovers, or
between one and an end of the record. Such a *lone day* is left out as an outlier, however good it
looks.

## Limits
These are the known cases in which an answer can be wrong, missing or slow. None gives a warning of
its own, unless it says so. The figures come from made-up records with 1 mm of daily noise.

### Bad days
- Positions must be given to a millimeter or better. Coarser ones aren't refused, but make steady
  motion look like a row of jumps, and give a wrong rate.
- If leaving out its lone days would leave a station no day, they're all kept. Their errors then stay
  in its positions.
- Bad days that are under about ten times the daily noise can pass for noise or make small jumps. So
  can larger ones that spoil half of a short record, or go on for two months.
- Where a week or less lies between two events, or an event and an end of the record, the majority is
  believed, even if that's two bad days that agree. Between an earthquake and the next event, the
  earthquake's step takes in their error. If they begin the record, all of `ground` has it.
- An outlier is left out of its own station's fit, but counts toward other stations' wobble.

### Jumps and rates
- A jump that's too small to find biases the rate. In five years, one of 1.5 mm made a rate of 20 mm a
  year 20.4 ± 0.1.
- A record of a few months can hide even a large jump. One of 300 mm in the middle of a 160-day record
  isn't found, and left `ground` 140 mm off just before it.
- A lasting change of speed is averaged. A station that went from 20 to 30 mm a year halfway through
  11 years got a rate of 25, and `ground` was up to 14 mm off with a sigma of 0.3 mm.
- Yearly snow can cost a record its rate. Five days of it each winter, 30 mm off, made 60 jumps in 30
  years, and the rate was withheld as `tangled_with_seasons`.

### What an event's step takes in
- An earthquake's step takes in other shifts that come just after it, which then count in `ground` for
  good. That happens to an unrecorded jump two days later, and to an antenna change on the next day
  that's recorded two days late. It also happens to the bias of another group's center that stands in
  for under 30 days.
- What the ground does at an equipment change's or a handover's step is missing from `ground`.
  Positions warn of that only if it's confirmed. An antenna change within about four days of a sudden
  slide takes all of it, and one amid a slide of 1 mm a day left `ground` 7 mm short for good.

### Slides and confirmations
- A slide can't be told from steady motion if it's too slow or fills too much of a record. It then
  biases the rate and every position. It has to move about 0.5 mm a day, and 1 mm if the noise also
  wanders. It may fill a quarter of a three-year record, or a third of one of five years or more, and
  less if the seasons move the station nearly as fast. In a record that's too short for a rate, it can
  be taken for the seasons, and missed or given false jumps.
- During a slow slide, positions follow it in stairs, and the uncertainty doesn't cover that. At 1 mm
  a day, `ground` was up to 3 mm off with a sigma under 1 mm, and true afterwards. The first stair can
  begin a day or two early. That's rare at 1 mm a day, and happens one time in ten at 4.
- A confirmation only renames or doubts the steps that were found. It does nothing for movement that's
  too slow to make jumps, is taken for noise or wobble, or lies outside the record.
- A confirmation takes every jump in its dates on trust, even one from a center's bias, or from an
  equipment change that nobody recorded or that was dated a few days late. So confirm no more dates
  than you need.

### Movement that most stations share
- A slide that most stations share is taken for wobble while it lasts. Midway through one of 300 mm,
  `ground` was 150 mm off. It can also give small false jumps to stations that never moved.
- A shift that most stations share is taken for wobble too if it comes in the records' last three
  days. Those days are listed as used, and their positions have none of the shift.

### Creep
- Creep that isn't marked, or is too new to fit, biases the rate and can make false jumps. It can put
  dates before its earthquake off too. If most stations have it, some is taken for wobble, and reaches
  the others.
- Only one shape of curve is fitted to creep. Whatever the ground does besides stays in the record,
  where it can bias the rate or be taken for jumps.
- A slide that comes after a marked earthquake, or runs through one, can be taken in part for its
  creep. That can put false jumps in the creep, or bias the rate.
- Where creeps begin within a few months of each other, and mostly with three or more, the search
  can stop short of the best paces. It then shares out their sizes wrongly.
- Small creep in a long outage has too small a sigma. With a size of 10 mm, a pace of 10 days and no
  positions for two years, `ground` on the day after the earthquake was up to 18 mm off, with a sigma
  under 4 mm.
- A station that's held has its nearer end's position, creep included. So if its record begins after
  an earthquake, a date before the earthquake gets the creep up to that first day. It warns `no_rate`
  and `outside_record`, and that creep is added to its uncertainty.

### Centers
- A stretch of under 30 days from another group gets no handover. Its bias stays in the record,
  unless it's large enough to be taken for jumps or outliers.
- Centers aren't grouped afresh after an equipment change. If they see it 3 mm apart, and one later
  takes over with no overlap, there's no handover. In five years, that made a rate of 20 mm a year
  21.0 ± 0.1. To cure it, record an `other` equipment change on the day that the center takes over.
- If a center shifts by too little to make a jump, about three times the daily noise, up to half of
  that can reach earlier dates.
- Centers that drift apart are averaged, and the uncertainty shows nothing of it. When a second center
  posted the wrong station, which moved 30 mm a year, a rate of 20 became 25.0 ± 0.02.
- The error of a center's shift isn't in the uncertainty. Where one takes over with just 10 shared
  days, five-year rates were typically 0.15 mm a year off, or twice the stated sigma.
- If the first day that was used is another group's, coordinates follow that group and not the
  reference. That takes a reference whose first days are all left out, or an earlier group whose
  centers each have under 30 days.
- The reference changes if a center that began earlier reaches 30 days, or if days are posted or
  withdrawn so that another begins first. One day is enough for that. All of the station's coordinates
  then shift in the next solution.

### Drafts and published solutions
- A draft can be published after its positions were withdrawn, and is then final.
- A published solution doesn't warn of events that were recorded later, so that its replies never
  change. It shows such an event's step as a jump, or misses it if it's small. The next solution takes
  the event in.
- A solution that was stored before there were doubtful steps and `ends_in_outliers` has neither, and
  its review has no such list. Compute a new one to get them.

### Slow or very large inputs
- Many jumps with creep are slow. With five creeps and ten days of snow each winter, a 30-year station
  took nearly 5 seconds, against 0.3 without the snow. A thousand such stations would take over an
  hour, after which a solution fails.
- Deleting a solution doesn't stop its computation, and the next one waits for it.
- A solution can be too large to save, as when 99,000 earthquakes reach each of ten stations. It then
  stays `computing`, and neither finishes nor fails.
- A station's reply lists every confirmation at every step. With three million ids in all, as when
  100,000 confirmations each cover 30 jumps, that reply fails with 500. The station's rate and
  positions are served as usual.

## Size
All data is kept in memory as well as on disk. These figures are each from one run, on a machine with
four cores. `slow/national.sh` repeats those with no creep, and `slow/national.sh 1` the others.

| Network | On disk | Peak memory | A solution | With one creep at every station |
|-|-|-|-|-|
| 1,000 stations with 30 years each | 350 MB | 2.7 GB | 18 seconds | 39 seconds |
| 5,000 stations with six years each | 360 MB | 2.9 GB | 23 seconds | 35 seconds |

Each solution that's kept adds some kilobytes for each station. Some stations take far longer than
the rest to solve:
- One with a slide of two years takes 0.2 seconds, and one that slides for 15 years of 45 takes five.
- One that 20 creeps reach takes 1.3 seconds for 30 years, and 0.3 for six. So either network would
  take about 25 minutes with that many.
- One with 100,000 confirmations that each cover all of its 30 jumps takes 0.2 seconds. With a third
  as many, its own reply lists a million ids and takes 0.3 seconds.

## What's proved
`stet prove` checks the rules below for every input, and `stet test --scripts` runs the tests.

A station's *model* is what a solution stores for it: its motion, steps, creep and events. The proofs
are about how models are made, kept and read. They don't say that a model matches the ground, or that
a jump is found. These gaps apply to all of the rules below:
- Which stations an earthquake or its creep reaches is only tested. So is combining the centers'
  positions into one record, with its reference and its handovers.
- It's proved which steps count in `ground`. The arithmetic is only tested: the level that `ground`
  starts from, adding the steps up, and keeping a step's size out of the rate and the creep.
- Copying a position and its warnings into a reply is only tested. So is a step's `date`, `cause`,
  size and `events` there, and which steps the review lists.
- The proofs say nothing of a call that panics, and assume that the store's library works as it says.

**Antenna changes**
- A station's model has all of its equipment changes that were recorded when the computation began,
  and no event that wasn't.
- The days before and after a change are never fitted as one level. If there are used days on both
  sides, it has a step.
- Such a step never counts in `ground`, and is never labeled as ground movement.

**Handovers**
- The same goes for each handover that the fit is given: it has a step if there are used days on both
  sides, and that step never counts in `ground` or is labeled as ground movement.
- Its cause is never `unexplained`, and a handover alone gives `after_doubtful_step` only if it's
  doubtful.

**Rates**
- No rate is given unless the days used span 913 days, with each gap counted as 30 at most. So two
  short visits get none, however far apart they are.
- A record that's long enough gets a rate unless fitting the seasons more than doubles its variance,
  or fitting creep multiplies it by over 25. Creep is the reason only if the others don't apply.
  Working out those variances is only tested.

**Creep**
- A creep is chosen to be fitted just if 30 of the record's days lie after it and before the next.
  That the model then has the chosen ones is only tested.
- `ground` and `measured` have each of the model's creeps after its earthquake's date, and none of it
  on or before that date. The exception is a station with no rate, which is held at the nearer end
  outside its record. The curve's formula is only tested.

**Confirmations**
- A station's model has just its confirmations that were recorded when the computation began.
- A step is `confirmed` just if one of them covers its date, and it has no equipment change,
  earthquake or handover in it. That a jump is dated on the first day used after it is only tested.
- Such a step is labeled as ground movement, counts once in `ground` on and after its date, and never
  gives `after_doubtful_step`. That a step doesn't count before its date is only tested. So is that
  confirming changes no rate, `measured` position or list of days.
- An `equipment` or `handover` step is doubtful just if it holds a confirmed date, and gives
  `after_doubtful_step` from the first such date on. So every step that holds a confirmed date is
  counted in `ground` or warned of. Adding its size to the uncertainty is only tested.

**Days**
- A solution lists as used exactly the days of the station's final fit.
- Each day of a station's record is listed as just one of used, an event's day or an outlier, and no
  other day is listed. Which days are outliers is only tested.
- No lone day is used, unless the station has no other kind. That such a station then keeps them is
  proved only of the code that leaves lone days out, and tested beyond it.
- Given the days that were used, the outliers that a record ends in are counted and dated as above.
  Passing that on to the model and the review is only tested.

**Warnings**
- A position always has the warnings that the table above calls for, going by the events and steps in
  the station's model. But which days around a step get `during_step` is only tested, and so is the
  size of every uncertainty.

**Drafts**
- Each change to an event, and each correction of a station, is counted. A draft can be published
  only while that count is what it was when its computation began. Passing the count from the
  background computation to the saved draft is only tested.
- A draft's results, and the count that it was saved with, never change.
- Anyone but staff who looks up a solution that isn't published gets the same refusal as if it didn't
  exist, and their list has only published ones. That each route passes its caller's real role, and
  that no other reply gives a draft away, are only tested.

**Published solutions**
- No request or job changes, adds to or removes a published solution's stored results.
- A position that's asked for by a published solution's id depends only on the station's stored
  model and the date, and isn't refused if the station has a model. That a later build, or a
  restart, gives the same numbers is only tested.

## What's checked at run time
- Each change is refused unless its caller may make it: a center its own positions, technicians and
  staff events, and staff stations and publishing.
- Each model that the store reads is checked again for a rate from too few days, an equipment change
  or earthquake with no step, and an equipment change that's confirmed or put down to an earthquake.

## What's only tested
All of the numerical work is only tested: the fit, creep, the wobble, outliers, jumps, neighbors and
uncertainties. The tests use made-up records whose true motion is known, and the service hasn't been
tried on real ones. Over hundreds of evenly noisy records, the typical error is 0.75 to 1.25 times
the stated uncertainty. It's smaller where a record leaves a creep's pace open. The limits above are
where it's known to be larger.

A published position is worked out afresh on each request, so two sets of tests pin it:
- src/geodesy/model.tests has models with and without a rate, with a step of each cause or with
  creep, and numbers for all three axes that were worked out apart from this program. A handover's
  step has to give the same numbers as an equipment change's, and a confirmed one as an earthquake's.
- src/golden.tests starts the server on data folders that earlier builds saved, and compares its
  replies with theirs, to the byte. Never record those files again to make it pass.
