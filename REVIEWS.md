# Reviews

## 2027-01-08, of the code at 5f7e77c
**Tried,** from Rust callers that aren't committed: one road drawn in different ways (more sections, turned, rounded, far from the origin, very long), 40 four-arm junctions with turns, 400 bypasses and forks, slip roads, 240 straight bays, and 1,800 more seeds of the drawn networks in hosts/rust/tests/turns. Nothing panicked, and the demo prints README.md's tables. New times showed no bug: giving a light the same times at every step, written in other ways and among refused calls, left the missed greens and the last positions as they were.

Below, places are in meters, and sections are centered on y = 0 unless it says otherwise. "Green from 45 to 60" is in seconds, in a cycle of 60. "A mix of n" is n riders an hour, of whom 65% are ordinary, 30% electric and 5% cargo, with 0.2 in pairs. The seed is 1 unless others are given.

### Bugs, worst first
**1. A centimeter of error in an outline removes most of the missed greens.**
- *Input:* a 2 m road with sections at x = -60, 0 and 30, and a light at x = 0, green from 45 to 60. A mix of 1,400, for 30 minutes, with seeds 1, 2 and 3. Then the same road, drawn as in the table.
- *Right answer:* about the same for each 2 m road, since no more bikes fit on one than on another. The library is for comparing widths, and a surveyed plan is never exact.
- *What it did:* making the far end 1 cm *narrower* helps more than widening the stop line by a meter. The last column is for a mix of 2,500, over 630 s.

  | Drawing | Missed greens | Finished |
  |-|-|-|
  | Exactly 2 m | 441, 928, 252 | 217, 216, 221 |
  | 1.99 m at x = 30 | 37, 110, 34 | 243, 241, 246 |
  | 2.01 m at x = 0 | 45, 107, 34 | 242, 235, 246 |
  | 2 m, turned 37° about the origin, with a section every meter, rounded to 1 mm | 14, 34, 12 | 262, 261, 264 |
  | The same, rounded to 1 cm | 2, 11, 3 | 272, 268, 279 |
  | For comparison, 3 m at x = 0 | 70, 178, 60 | 249, 239, 233 |

**2. Queues on a path and its branch shut a third path for most of an hour, even if it has priority.**
- *Input:* path 0 is 3 m wide, with sections at x = -30, 0, 20, 30 and 50, and a mix of 500. Path 1 is 3 m wide, with north-south sections centered on (0, 0), (10, -1), (20, -1) and (30, 0). It branches off path 0 at x = 0 with a share of 0.3, and joins it at x = 30. Both have priority 1, and a light at x = 20: path 0's is green from 40 to 60, and path 1's from 10 to 30. Path 2 is 2 m wide, and runs north along x = 10 from y = -30 to 30, with a mix of 400, no light, and priority 0 or 2. Run an hour.
- *Right answer:* path 2's riders get turns. NOTES.md says that a queue that blocks a crossing gives up its priority until those it held up are moving.
- *What it did:* at either priority, rider 79 stands at (10.65, -3.45) from 320.7 s to the end of the hour. Only 33 of path 2's 407 riders finish, while 307 finish on path 0.

**3. A crossing's `blocked_time` can be longer than the run.**
- *Input:* path 0 is 2 m wide, with sections at x = -30, 0, 8 and 30, and a mix of 1,200. Path 1 is 2 m wide, with north-south sections centered on (0, 0), (8, -2) and (30, -2). It branches off at x = 0 with a share of 0.5. Each has a light at x = 8, green from 45 to 60. Advance by 6000, and call `crossing_totals`.
- *Right answer:* 4403 tenths, which is how long the frame's blockages show that crossing as blocked. It can't be over 6000.
- *What it did:* it gives 7749. In bug 2's hour, the crossing of paths 0 and 1 has 6,876 s.

**4. Riders lock each other in for good, on about one drawn network in 300.**
- *Input:* `run_crowd(seed)` in hosts/rust/tests/turns/main.rs, with seed 3617, 2017, 2094, 2293, 2515 or 2631. They came from trying 2000 to 2899 and 3000 to 3899.
- *Right answer:* everyone finishes, by rule 7 of NOTES.md. Every light keeps turning green, and nobody arrives after 40 s.
- *What it did:* between 4 and 34 riders are left, and an hour later none has moved. Seed 3617 is the smallest: four riders stand on path 1 around (9, 0), just before a bend, with nobody else on any path.

**5. A straight, centered bay can cost a third of the riders.**
- *Input:* a 3.5 m path from x = -45 to 50, which is 4.5 m wide from x = -12 to 0, and 3.5 m at x = -12.5 and x = 8. Its light at x = 0 is green from 45 to 51 in a cycle of 51. The mix is 4,000 electric bikes an hour, with no pairs. Run 540 s.
- *Right answer:* at least 157 finish, by rule 8, since 196 do without the bay. Neither of that rule's exceptions applies.
- *What it did:* 133 finish, and seeds 2 to 4 are alike. With greens of 10 s, it's 235 against 348. All five of the 240 bays that broke the rule had only electric bikes.

**6. Two bikes overlap by 12.8 cm at a fork.**
- *Input:* `run_crowd(2176)`, as in bug 4.
- *Right answer:* at most 10 cm, as README.md promises where paths part.
- *What it did:* rider 30, on path 1, is that far into rider 27, on path 0, at 148.9 s.

### Known gaps, for the owner to decide
Each is in README.md or NOTES.md, and could still hurt a user.
- **A junction with all four left turns is refused.** Take four one-way tracks round a crossroads, each with a left turn onto the next. Four lefts lead back to the start, so it's `LeadsBack`. The same rule leaves no way to draw a whole roundabout. Should a ring be allowed?
- **A two-way track whose halves overlap by 5 cm becomes one long crossing.** With a mix of 600 each way on 120 m, 63 riders finish on one half in 30 minutes, against 250 at 4 cm. No blockage is reported, and the only other signs are the riders outside and an entry in `crossing_totals`.
- **A queue that runs off its outline blocks nothing.** Take bug 1's exact road, with a track across it at x = -16. That's blocked for 249 s of 600. If the road is only drawn from x = -10, nothing is reported.
- **A green that's extended just as it ends still counts as missed** (the open question in NOTES.md). With 20 riders waiting, extending a green of 45 to 48 s to 75 s gives 16 missed greens if it's done at 48.0 s, and none at 47.9 s. All 20 get through either way.
- **A bay whose way out is to one side** (the known fault) is still there. With the way out 1 m to the side, 167 riders finish with a 4 m bay, against 235 without.
- **A cargo bike can be refused on a winding route that's drawn at least 1.2 m wide.** `run_crowd(2338)` and `run_crowd(3689)` stop with `TooNarrow`.
