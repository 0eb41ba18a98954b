# Notes

## Open questions about the spec
- **From which date does a doubtful `equipment` or `handover` step warn?** The ticket says that it
  does so as an `equipment_and_earthquake` step does, which is from the step's date. But its case 5
  wants no warning on 2019-12-31 after a change on 2019-12-28, and rule 5 wants one on the days between
  a confirmed slide and a later change. So it warns from the first confirmed date that the step holds,
  which can be before or after the step's own date.

## Rules that must always hold
1. A step at a recorded antenna change never counts as ground movement, even if it's doubtful.
2. No yearly rate is given for a record too short to separate it from the seasons.
3. A published solution always returns the same coordinates.
4. A solution lists exactly which days it used.
5. A position's uncertainty covers its likely error, or a warning says what it leaves out. The
   exceptions are the limits that README.md gives.
6. Only a center changes its own positions, only technicians and staff record events or mark
   creep, and only staff publish.
7. A handover's step never counts as ground movement, in a position or in a rate, even if it's
   doubtful.
8. Creep adds nothing to any position on or before its earthquake's date. A station that's held
   at an end of its record has that day's position, creep included.
9. However large an equipment change's step is, none of it becomes creep or ground movement.
10. A published solution gives the same replies, to the byte, whatever is marked or unmarked later.
11. Confirming ground movement changes no rate, no `measured` position and no list of days.
12. However many confirmations cover a step, it counts in `ground` once at most.

## Other rules
- Positions and events are dated from 1980-01-06 to today. A batch can't have a station's day twice.
- Published solutions, stations and events are open to anyone, so surveyors don't sign in.
- There may be 5,000 stations, 100,000 events and 10,000 solutions. Confirmations count as events.
- Every kind of equipment change is treated as an antenna change is.
- An earthquake gives a step to each station within 10^(magnitude / 2 − 0.79) km, unless it has a
  radius of its own.
- The position on an equipment change's or an earthquake's own day isn't used.
- An antenna change and an earthquake with no used day between them share a step. None of it counts
  as ground movement, and later positions carry a warning.
- An antenna change that's recorded after a solution was published leaves that solution as it is.
  It shows the step as an unexplained jump, or misses it if it's small. The next one takes it in.
- An unexplained jump isn't ground movement until an earthquake that explains it is recorded, or
  a confirmation covers its date. Only a step that would be `unexplained` becomes `confirmed`, and
  no other lists a confirmation in its `events`.
- Two centers are linked by 10 days that they both have. Five shared with each of two others link
  nothing. A group's name, for a tie, is that of the center that began it.
- A group's centers are shifted to agree with the one that would be its reference if it were alone,
  and a day's position is their median. The shifts are measured afresh between equipment changes,
  wherever 10 days are shared.
- If the difference between a center and those before it jumps, its first stretch sets the shift until
  its longest stretch begins, which sets it from then on. So an early shift of a center that isn't the
  reference usually makes no jump, and an early shift of the reference makes one of its full size,
  however many others disagree.
- Events' days and outliers count toward those 10 days, a reference's 30 and a stretch's 30.
- A step that a handover shares with an event has the event's date. A handover alone gives no
  warning, even on the days of an outage that it falls in, unless a confirmation makes it doubtful.
- A station's wobble is the median of the other stations' residuals that day, across the whole
  network. It takes three others.
- A shift that most stations share, and that comes back within 30 days, is wobble too. If it lasts
  longer, or hasn't come back yet, it's a jump at each of them. One that's barely large enough to be
  a jump may still leave some, mostly in records of under two years.
- A day is an outlier if it's five standard deviations from the median of the seven around it, or from
  every one of the others. So two days that disagree, alone between events, are both left out.
- Where four or more days pass with no four in a row that agree, and some are eight standard
  deviations off, a day is also an outlier unless it's within five of the agreeing days before or
  after. Over seven days between two steps, with no four that agree, are all outliers. A visit of
  under four days, between outages of over 30, is exempt. A noisy spell counts as one here only if it
  lasts over two months.
- A day also counts as alone if all the others between its two steps are outliers.
- A jump takes five standard deviations and four days on each side, so a new one shows as outliers
  for its first three days. It's fitted as a step.
- A jump or a slide that bends the fit enough to hide itself is sought again, against a fit of the
  record's calm parts. That takes about 16 months of days, and one jump of eight standard deviations.
- A slide of over about four standard deviations a day is outliers, and one jump where it ends.
- A rate takes two and a half years, the usual limit in geodesy (Blewitt and Lavallée, 2002). Toward
  those 913 days, an outage counts for at most 30.
- A rate is also withheld if fitting the seasons more than doubles its variance, as when steps cut a
  record into pieces of about a year. A station with no rate has no seasons either.
- Outside its record, a station with no rate gains 50 mm of uncertainty a year, and the size of the
  creep between the date and the record's nearer end.
- `ground` is tied to the equipment on the record's first day that was used.
- Uncertainties allow for white and flicker noise, with the wobble left in, since its slow part
  can't be told from motion. No day's position is trusted to better than 0.5 mm.
- Months that are over twice as noisy as the rest of a record are fitted like any others, and widen
  its uncertainties on all three axes, often by several times more than they need.
- A station is compared with its nearest three to eight within 300 km that have a rate. It's unlike
  them if it differs from their median by three standard deviations, and by over 1 mm a year.
- A draft can't be published if it has no stations, or if an event was added, withdrawn, marked or
  unmarked, or a station was corrected, after it was computed. New positions don't stop it.
- A station with no usable day is listed in `ends_in_outliers` too, if it has four outliers.
- A station with no positions isn't in a solution.
- A request to mark creep needs no body. It makes drafts stale even if the radius stays the same.
- A creep's pace is judged on each axis by that axis's own scatter, so a noisy height counts for less.
- Fitted creep isn't taken for jumps, outliers or wobble, and neighbors are compared without it.
- `unmeasured_creep` ends on the date of the next fitted creep's earthquake.
- If a pace of over twice the best one fits within two standard deviations, uncertainties are those
  of the slowest such pace, except a step's. So is the variance that decides `tangled_with_creep`,
  which is that of the worst axis. A station that shows no creep can therefore lose its rate, if
  little of its record comes before the earthquake.
