# Reviews

## 2027-01-09, at 0cc8ca2
All of this went through the built server, with made-up records. Unless a case says otherwise, one
center posts one station daily from 2014-01-01 through 2024-12-31. It moves 20 mm a year east, with
1 mm of daily noise on each axis. Numbers are for the east axis.

### What was tried
- Slides of 20 to 2,000 mm over one day to two years, in records of 3, 5 and 11 years, alone and in
  networks, and beside outages, antenna changes and earthquakes.
- 900 random mixes of events, creep, confirmed jumps, outages and spacing, with 1 to 4,000 days,
  asked for dates from the year 1 to 9999. None gave a panic or a failed solution.
- Strangers and wrong roles, odd dates and notes, a repeated request, eight publishers at once, an
  event or a kill during a computation, and the order and paging of 800 confirmations across
  restarts. All were right, and a published solution kept its bytes throughout.
- The ticket's own slide, in 30 draws of the noise. It was right in each.
- Up to 99,000 earthquakes, and 100,000 confirmations.

### Bugs, worst first
**1. A slide of a few months is missed, and spoils the rate and the whole record with no warning.**
- Input: the record begins on 2020-01-01. The station slides 1 mm a day for 120 days from
  2022-07-01, which is the ticket's slide for twice as long. 2022-06-19 through 2022-11-12 is
  confirmed.
- Right: confirmed steps that add up to 120 mm, a rate of 20 and a true `ground`, as a slide of 90
  days gets. At the least, a warning or a sigma that covers the error (NOTES.md, rule 5).
- Seen, in ten draws of ten: no step, no jump in the review, and a rate of 55.9 ± 1.0. `ground` is
  49 mm off on 2022-06-30, before the slide, and 30 mm off at each end of the record, with sigmas of
  3 to 4 mm and no warnings. It's the same unconfirmed. Given steady neighbors, the review does call
  the station unlike them.
- Also: 90 days in a three-year record give 64.6 ± 1.7. In the full record, 365 days give 68.1 ± 0.4
  and `ground` 173 ± 2.4 mm off, and thirty 50 mm jumps 20 days apart give 212 ± 2. Twenty such jumps
  are all found.
- README.md says that movement "taken for noise" is treated as before. It doesn't say that this
  happens to large slides, or that the rate and the years before the slide are then wrong.

**2. One sudden jump of 300 times the noise can go unfound.**
- Input: every seventh day from 2020-01-01 is posted, and the station jumps 300 mm on 2022-06-29.
  Or every day from 2024-07-25 is posted, and it jumps on 2024-10-13. The date is confirmed.
- Right: one step of 300 mm. SPEC.md gives staff the unexplained jumps, and NOTES.md asks only five
  standard deviations and four days on each side.
- Seen: the weekly record has no step in five draws of ten. Its rate is then 110 ± 14, and `ground` on
  2022-06-15 is 140 ± 41 mm off, with no warnings. The daily one has no step and an empty review,
  even if the jump is 3,000 mm. With 300, `ground` on 2024-10-11 is 141 ± 80 mm off, with `no_rate`
  alone. Daily records of 155 and 160 days missed a jump in their middle, and those of 150 and 165
  found it.

**3. Staff aren't told of a fast slide that's still going on.**
- Input: the station slides 10 mm a day from 2024-11-01 to the record's end. Seven steady stations
  stand beside it.
- Right: the review names the station, as it does for 1 mm a day, which gives ten jumps. SPEC.md gives
  staff the jumps and the stations that move unlike their neighbors.
- Seen: all three of the review's lists are empty, and all 60 days are outliers. On 2024-12-31, a
  posted day, `ground` and `measured` are 600 mm off with a sigma of 0.3 mm, and warn only
  `outside_record`. Confirming those dates changes nothing.

**4. A slide that most stations share gives false jumps to stations that never moved.**
- Input: six stations slide 10 mm a day for 30 days from 2020-01-01, and each is confirmed from
  2019-12-20 through 2020-02-15. Two more, 670 km south, have only the steady motion.
- Right: no step at the two, and a true position or `during_step` at the six, as a lone station gets.
  NOTES.md takes a shared shift for wobble only if it comes back, and README.md says only of creep
  that it reaches other stations.
- Seen: each of the two has a pair of `unexplained` jumps, of 60 to 75 mm. On 2024-12-31 they still
  warn `after_doubtful_step`, with sigmas of 87 and 105 mm. At one of the six, `ground` on
  2020-01-16, a used day, is 65 ± 0.6 mm off with no warnings. If the slide takes ten days, it's
  150 ± 0.2 mm off on 2020-01-06.

**5. A solution with very many earthquakes neither finishes nor fails.** Few would have this input.
- Input: ten stations at one place, posted from 1995, and 99,000 earthquakes there on random dates.
- Right: a draft, since 100,000 events are allowed, or else the status `failed`.
- Seen: it was still `computing` when I stopped after 150 seconds. The log had eight tries, each
  refused with "a change can write at most 67108864 bytes" and each to be retried.

### Known gaps that could hurt, for the owner to decide
README.md or NOTES.md names each of these. None gave a warning, unless it says so.
- **A slide beside an antenna change is lost, even if it's confirmed.** After a sudden slide of 300 mm,
  `ground` stays 300 ± 0.4 mm off if the change is on the same day, up to three days after it or four
  before. README.md says only "amid". A change in the middle of a 30-day slide of 300 mm takes all of
  that too. A visit just after a landslide is likely, so consider a warning.
- **A confirmation can count an antenna's step.** If a 40 mm change is recorded five days late, inside
  confirmed dates, `ground` is 40 ± 0.6 mm off for good.
- **One posted day can move all of a station's coordinates.** A second center, 30 mm apart, posted one
  day before the first center's record. The next solution was 30 ± 0.2 mm off.
- **Small shifts bias a rate.** In five years, a jump of 1.5 mm gave 20.46 ± 0.07. A center that saw
  an antenna change 2 mm differently, and later took over, gave 20.64 ± 0.10.
- **Unmarked creep** of 100 mm at a pace of 30 days gave a rate of 33.2 ± 0.4, and `ground` 38 ± 1.9 mm
  off before the earthquake. Later dates warn `after_doubtful_step`.
- **A station with only lone days** keeps a bad one: 501 ± 5 mm off, with `no_rate` alone.
- **A station's reply fails with 500** if 100,000 confirmations each cover its 30 jumps.
