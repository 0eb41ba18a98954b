# Reviews
Each review is as it was written. Since then, these have been mended:
- From the first, bugs 1 and 3, the weekly record in bug 2, and the silence of a confirmed slide beside
  an antenna change.
- From the second, bugs 1 and 3.

## 2027-01-09, at 0cc8ca2
All of this went through the built server, with made-up records. Unless a case says otherwise, one
center posts one station daily from 2014-01-01 through 2024-12-31. It moves 20 mm a year east, with
1 mm of daily noise on each axis. Numbers are for the east axis.

### What was tried
- Slides of 20 to 2,000 mm over one day to two years, in records of 3, 5 and 11 years, alone and in
  networks, and beside outages, antenna changes and earthquakes.
- 900 random mixes of events, creep, confirmed jumps, outages and spacing, with 1 to 4,000 days,
  asked for dates from the year 1 to 9999. None gave a panic or a failed solution.
- Strangers and wrong roles, odd dates and notes, a repeated request, eight publishers at once, an
  event or a kill during a computation, and the order and paging of 800 confirmations across
  restarts. All were right, and a published solution kept its bytes throughout.
- The ticket's own slide, in 30 draws of the noise. It was right in each.
- Up to 99,000 earthquakes, and 100,000 confirmations.

### Bugs, worst first
**1. A slide of a few months is missed, and spoils the rate and the whole record with no warning.**
- Input: the record begins on 2020-01-01. The station slides 1 mm a day for 120 days from
  2022-07-01, which is the ticket's slide for twice as long. 2022-06-19 through 2022-11-12 is
  confirmed.
- Right: confirmed steps that add up to 120 mm, a rate of 20 and a true `ground`, as a slide of 90
  days gets. At the least, a warning or a sigma that covers the error (NOTES.md, rule 5).
- Seen, in ten draws of ten: no step, no jump in the review, and a rate of 55.9 ± 1.0. `ground` is
  49 mm off on 2022-06-30, before the slide, and 30 mm off at each end of the record, with sigmas of
  3 to 4 mm and no warnings. It's the same unconfirmed. Given steady neighbors, the review does call
  the station unlike them.
- Also: 90 days in a three-year record give 64.6 ± 1.7. In the full record, 365 days give 68.1 ± 0.4
  and `ground` 173 ± 2.4 mm off, and thirty 50 mm jumps 20 days apart give 212 ± 2. Twenty such jumps
  are all found.
- README.md says that movement "taken for noise" is treated as before. It doesn't say that this
  happens to large slides, or that the rate and the years before the slide are then wrong.

**2. One sudden jump of 300 times the noise can go unfound.**
- Input: every seventh day from 2020-01-01 is posted, and the station jumps 300 mm on 2022-06-29.
  Or every day from 2024-07-25 is posted, and it jumps on 2024-10-13. The date is confirmed.
- Right: one step of 300 mm. SPEC.md gives staff the unexplained jumps, and NOTES.md asks only five
  standard deviations and four days on each side.
- Seen: the weekly record has no step in five draws of ten. Its rate is then 110 ± 14, and `ground` on
  2022-06-15 is 140 ± 41 mm off, with no warnings. The daily one has no step and an empty review,
  even if the jump is 3,000 mm. With 300, `ground` on 2024-10-11 is 141 ± 80 mm off, with `no_rate`
  alone. Daily records of 155 and 160 days missed a jump in their middle, and those of 150 and 165
  found it.

**3. Staff aren't told of a fast slide that's still going on.**
- Input: the station slides 10 mm a day from 2024-11-01 to the record's end. Seven steady stations
  stand beside it.
- Right: the review names the station, as it does for 1 mm a day, which gives ten jumps. SPEC.md gives
  staff the jumps and the stations that move unlike their neighbors.
- Seen: all three of the review's lists are empty, and all 60 days are outliers. On 2024-12-31, a
  posted day, `ground` and `measured` are 600 mm off with a sigma of 0.3 mm, and warn only
  `outside_record`. Confirming those dates changes nothing.

**4. A slide that most stations share gives false jumps to stations that never moved.**
- Input: six stations slide 10 mm a day for 30 days from 2020-01-01, and each is confirmed from
  2019-12-20 through 2020-02-15. Two more, 670 km south, have only the steady motion.
- Right: no step at the two, and a true position or `during_step` at the six, as a lone station gets.
  NOTES.md takes a shared shift for wobble only if it comes back, and README.md says only of creep
  that it reaches other stations.
- Seen: each of the two has a pair of `unexplained` jumps, of 60 to 75 mm. On 2024-12-31 they still
  warn `after_doubtful_step`, with sigmas of 87 and 105 mm. At one of the six, `ground` on
  2020-01-16, a used day, is 65 ± 0.6 mm off with no warnings. If the slide takes ten days, it's
  150 ± 0.2 mm off on 2020-01-06.

**5. A solution with very many earthquakes neither finishes nor fails.** Few would have this input.
- Input: ten stations at one place, posted from 1995, and 99,000 earthquakes there on random dates.
- Right: a draft, since 100,000 events are allowed, or else the status `failed`.
- Seen: it was still `computing` when I stopped after 150 seconds. The log had eight tries, each
  refused with "a change can write at most 67108864 bytes" and each to be retried.

### Known gaps that could hurt, for the owner to decide
README.md or NOTES.md names each of these. None gave a warning, unless it says so.
- **A slide beside an antenna change is lost, even if it's confirmed.** After a sudden slide of 300 mm,
  `ground` stays 300 ± 0.4 mm off if the change is on the same day, up to three days after it or four
  before. README.md says only "amid". A change in the middle of a 30-day slide of 300 mm takes all of
  that too. A visit just after a landslide is likely, so consider a warning.
- **A confirmation can count an antenna's step.** If a 40 mm change is recorded five days late, inside
  confirmed dates, `ground` is 40 ± 0.6 mm off for good.
- **One posted day can move all of a station's coordinates.** A second center, 30 mm apart, posted one
  day before the first center's record. The next solution was 30 ± 0.2 mm off.
- **Small shifts bias a rate.** In five years, a jump of 1.5 mm gave 20.46 ± 0.07. A center that saw
  an antenna change 2 mm differently, and later took over, gave 20.64 ± 0.10.
- **Unmarked creep** of 100 mm at a pace of 30 days gave a rate of 33.2 ± 0.4, and `ground` 38 ± 1.9 mm
  off before the earthquake. Later dates warn `after_doubtful_step`.
- **A station with only lone days** keeps a bad one: 501 ± 5 mm off, with `no_rate` alone.
- **A station's reply fails with 500** if 100,000 confirmations each cover its 30 jumps.

## 2027-01-09, at 15f93cb
A second review of the same code, which looked where the first didn't: at several centers, bad days,
creep and the data folder. It too went through the built server, with the same made-up station unless
a case says otherwise. A *five-year record* begins on 2020-01-01. Numbers are for the east axis.

### What was tried
- Centers that shift, drift, hand over or post the wrong station, and 20 centers at one station.
- 1,980 patterns of bad days within 12 days, and 1,000 random spells of 14 to 60 days.
- Creep of six sizes and paces, with outages of up to two years, late starts, short and weekly records
  and antenna changes, in 12 draws each. The sigmas held, but for the last gap below.
- 500 random networks, 2,182 stations in all, with flicker, seasons, wobble, outages, events, creep and
  handovers. No rate was five sigmas off. Four stations had a position that was, and a limit in
  README.md explains each.
- Brief visits every two years, speeds of up to 3 m a year, jumps in outages of up to 12 years, whole
  millimeters, and 1,000 earthquakes at a station. All were right.
- Odd JSON, one repeat key used by two centers, and 5,000 stations posted in full batches. Each data
  file cut short, changed or removed, a linked folder, and a second server on it. The server gave the
  same published bytes, or refused to start.

### Bugs, worst first
**1. One center's error moves the years that both centers had right, with no warning.**
- Input: bern and graz both post the whole record, so bern is the reference. graz alone is 30 mm
  further east from 2017-01-01 on, as after a change of its software.
- Right: on 2015-01-01, the position that both centers gave. README.md says that coordinates follow
  the reference, and NOTES.md's rule 5 asks for a sigma or a warning that covers an error.
- Seen, in ten draws of ten: `ground` is 14.7 ± 0.2 mm west of it, with no warnings, and so is
  `measured`. If graz's shift is 1,500 mm, it's 750 ± 0.2 mm off. The review has a jump of half the
  shift on 2017-01-01, but only later dates warn. If the shift comes in 2022, 2015 is right. Recording
  an `other` change on the shift's date cures it.

**2. Two centers that drift apart are averaged, and the sigma shows nothing of it.**
- Input: bern posts the station. graz posts another under its code by mistake, which is 100 km east
  and moves 30 mm a year.
- Right: the reference's rate of 20, or else a warning or a sigma that covers the disagreement
  (rule 5). NOTES.md does make a day's position the centers' median, but README.md has no such limit.
- Seen: a rate of 25.00 ± 0.02, no step and no outlier. `ground` is 27 ± 0.2 mm off at each end of the
  record, with no warnings. Only steady neighbors give it away, in the review.
- Also: if graz has the right station but drifts by 1 mm a year, the rate is 20.50 ± 0.02, and `ground`
  on 2024-12-31 is 2.8 ± 0.2 mm off. Even with five neighbors, the review is empty.

**3. A few bad days with good ones among them can wreck a station's whole record.**
- Input: a five-year record, near east 2,600,000, north 1,200,000 and height 900. The center posts
  zeros for 2023-06-01, 02, 05, 06 and 07.
- Right: five outliers, and a rate of 20. NOTES.md says that a jump takes four days on each side, and
  the zeros never run to four.
- Seen: the rate is −152,289 ± 274,587 mm a year, and it's wrecked in ten draws of ten. `ground` on
  2021-01-01 is 581 ± 650 meters off, with no warnings. Three of the zeros are listed as used, and three
  good days as outliers. The review has two jumps of 1,300 km. With zeros on a random third of one
  month's days, 59 rates of 400 were wrong.
- Also, where the sigma doesn't cover it: 2023-06-01, 02, 03, 07, 08, 09 and 12 are 1,500 mm too far
  east. Seven draws of ten gave a rate of 24.0 ± 0.8.
- Also: zeros on 2023-06-01, 02, 04 and 06 are all left out, but leave two `unexplained` jumps, of
  0.1 mm in one draw and under 3 mm in all ten. Later dates then warn `after_doubtful_step` for good.

**4. A new shift that the network shares is erased, and its days are listed as used.**
- Input: six stations with five-year records all move 300 mm east on 2024-12-29, three days before the
  records end. No event is recorded yet.
- Right: three outliers and `outside_record`, as a lone station gets. NOTES.md says that a shared shift
  that "hasn't come back yet" is a jump, and that a new jump shows as outliers for three days.
- Seen: no outlier, and an empty review. On 2024-12-31, a used day, `measured` is 300 ± 0.3 mm from
  what was posted, with no warnings. It's the same after one day or two, and right after four. A
  solution that's published meanwhile keeps that answer.

**5. Jumps make a solution some 20 times slower, and deleting it doesn't stop the work.**
- Input: 30 stations are posted from 1995. Five marked earthquakes, four years apart, reach them all.
  Snow puts each station 30 mm off for ten days of each winter, on dates of its own.
- Right: seconds. README.md gives 1.4 seconds for a 30-year station with 20 creeps, and no cost for
  jumps.
- Seen: 187 seconds, against 10 without the snow. At that pace, 1,000 stations would pass the hour at
  which a solution fails, though I didn't run them. With one creep it's 17 seconds against 1.4, and
  one station with 20 creeps and 20 days of snow a year took 43.
- Also: I deleted that solution after three seconds, withdrew all but one station's last year, and
  asked for another. It was `computing` for 189 seconds. The next took 0.03.

### Known gaps that could hurt, for the owner to decide
All but the last follow from rules in README.md or NOTES.md. None gave a warning, unless it says so.
- **Two bad days that agree aren't lone days.** If they're 500 mm off, between an earthquake and an
  antenna change, `ground` is 501 ± 0.8 mm off for good. So it is if they're the record's first two,
  just before a change. And a 40 mm change on the day after an earthquake, recorded two days late,
  counts as the earthquake's.
- **An unrecorded jump a few days from an earthquake becomes ground movement.** One of 300 mm left
  `ground` 300 ± 0.3 mm off, though the earthquake moved nothing.
- **A center that stands in after an earthquake** has its bias counted as the earthquake's step, until
  it has 30 days. With 25 days and a bias of 30 mm, `ground` was 30 ± 0.4 mm off.
- **Five days of snow each winter cost a 30-year record its rate.** At 30 mm they make 60 jumps, and
  `tangled_with_seasons`. The last day's sigma is 233 mm, with `no_rate` and `after_doubtful_step`.
- **A draft can be published after all of its positions were withdrawn**, as when a center finds that
  they were wrong. It's then final.
- **Creep that's too new to fit can spoil dates before its earthquake.** In a weekly record of 16
  months, with 27 days after it, `ground` four months before it was 19 ± 2.3 mm off, with `no_rate`
  alone.
- **Small, quick creep in a long outage** has too small a sigma, which no limit names. With a size of
  10 mm, a pace of 10 days and no positions for two years, the error on the day after the earthquake
  was typically 3.4 sigmas, and at worst 18 ± 3.6 mm.
