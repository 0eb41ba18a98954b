# Notes

## Open questions about the spec
There are none.

## Rules that must always hold
1. A step with an equipment change or a handover in it never counts as ground movement, however large
   it is and even if it's doubtful. None of it reaches `ground`, a rate or a creep.
2. No yearly rate is given for a record too short to separate it from the seasons.
3. A published solution always gives the same replies, to the byte, whatever is posted, recorded,
   marked or withdrawn later.
4. A solution lists exactly which days it used.
5. A position's uncertainty covers its likely error, or a warning says what it leaves out. The
   exceptions are the limits that README.md gives.
6. Only a center changes its own positions, only technicians and staff record events or mark
   creep, and only staff publish.
7. Creep adds nothing to any position on or before its earthquake's date. A station that's held
   at an end of its record has that day's position, creep included.
8. Confirming ground movement changes no rate, no `measured` position and no list of days. However
   many confirmations cover a step, it counts in `ground` once at most.

## Other rules
These are the ones that neither SPEC.md nor README.md gives.

### Requests
- Positions and events are dated from 1980-01-06 to today. A batch can't have a station's day twice.
- There may be 5,000 stations, 100,000 events of all three kinds together, and 10,000 solutions.
- A request to mark creep needs no body. It makes drafts stale even if the radius stays the same.
- A station with no positions isn't in a solution, and a draft with no stations can't be published.

### Events and steps
- Every kind of equipment change is treated as an antenna change is.
- An earthquake gives a step to each station within 10^(magnitude / 2 − 0.79) km, unless it has a
  radius of its own.
- The position on an equipment change's or an earthquake's own day isn't used.
- An antenna change and an earthquake with no used day between them share a step. Positions warn
  `after_doubtful_step` from the date of any `equipment_and_earthquake` or `unexplained` step.
- Only a `confirmed` step lists confirmations in its `events`.
- A step that a handover shares with an event has the event's date. A handover alone gives no
  warning, even on the days of an outage that it falls in, unless a confirmation makes it doubtful.

### Centers
- Two centers are linked only by 10 days that they both have. Five shared with each of two others link
  nothing. A group's name, for a tie, is that of the center that began it.
- Events' days and outliers count toward those 10 days, a reference's 30 and a stretch's 30.
- A group's centers are shifted to agree with the one that would be its reference if it were alone,
  and a day's position is their median. The shifts are measured afresh between equipment changes,
  wherever 10 days are shared.
- If the difference between a center and those before it jumps, its first level sets the shift until
  its longest-lasting level begins, which sets it from then on. So an early shift of a center that
  isn't the reference usually makes no jump, and an early shift of the reference makes one of its full
  size, however many others disagree.

### Wobble
- A station's wobble is the median of the other stations' residuals that day, across the whole
  network. It takes three others.
- A sudden shift that most stations share, and that comes back within 30 days, is wobble too. If it
  lasts longer, or has lasted four days and hasn't come back yet, it's a jump at each of them. One
  that's barely large enough to be a jump may still leave some, mostly in records of under two years.

### Outliers and jumps
- A day is an outlier if it's five standard deviations from the median of the seven around it, or from
  every one of the others. So two days that disagree, alone between events, are both left out.
- Where four or more days pass with no four in a row that agree, and some are eight standard
  deviations off, a day is also an outlier unless it's within five of the agreeing days before or
  after. Over seven days between two steps, with no four that agree, are all outliers. A visit of
  under four days, between outages of over 30, is exempt. A noisy spell counts as one here only if it
  lasts over two months.
- A day also counts as alone if all the others between its two steps are outliers.
- A station with no usable day is listed in `ends_in_outliers` too, if it has four outliers.
- A jump takes five standard deviations and four days on each side, so a new one shows as outliers
  for its first three days. It's fitted as a step.
- A jump or a slide that bends the fit enough to hide itself is sought again, against a fit of the
  record's calm parts. That takes about 16 months of days, and one jump of eight standard deviations.
- A slide of over about four standard deviations a day is outliers, and one jump where it ends.

### Creep
- A creep's pace is judged on each axis by that axis's own scatter, so a noisy height counts for less.
- Fitted creep isn't taken for jumps, outliers or wobble, and neighbors are compared without it.
- If a pace of over twice the best one fits within two standard deviations, uncertainties are those
  of the slowest such pace, except a step's. So is the variance that decides `tangled_with_creep`,
  which is that of the worst axis. A station that shows no creep can therefore lose its rate, if
  little of its record comes before the earthquake.

### Rates and uncertainties
- A station with no rate has no seasons either. Outside its record, it gains 50 mm of uncertainty a
  year, and the size of the creep between the date and the record's nearer end.
- Uncertainties allow for white and flicker noise, with the wobble left in, since its slow part
  can't be told from motion. No day's position is trusted to better than 0.5 mm.
- Months that are over twice as noisy as the rest of a record are fitted like any others, and widen
  its uncertainties on all three axes, often by several times more than they need.
- A station is compared with its nearest three to eight within 300 km that have a rate. It's unlike
  them if it differs from their median by three standard deviations, and by over 1 mm a year.
