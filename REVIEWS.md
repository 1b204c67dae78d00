# Reviews

## 2027-01-08, of the code at 5f7e77c
**Tried,** from Rust callers that aren't committed: one road drawn in different ways (more sections, turned, rounded, far from the origin, very long), 40 four-arm junctions with turns, 400 bypasses and forks, slip roads, 240 straight bays, and 1,800 more seeds of the drawn networks in hosts/rust/tests/turns. Nothing panicked, and the demo prints README.md's tables. New times showed no bug: giving a light the same times at every step, written in other ways and among refused calls, left the missed greens and the last positions as they were.

Below, places are in meters, and sections are centered on y = 0 unless it says otherwise. "Green from 45 to 60" is in seconds, in a cycle of 60. "A mix of n" is n riders an hour, of whom 65% are ordinary, 30% electric and 5% cargo, with 0.2 in pairs. The seed is 1 unless others are given.

### Bugs, worst first
**1. A centimeter of error in an outline removes most of the missed greens.**
- *Input:* a 2 m road with sections at x = -60, 0 and 30, and a light at x = 0, green from 45 to 60. A mix of 1,400, for 30 minutes, with seeds 1, 2 and 3. Then the same road, drawn as in the table.
- *Right answer:* about the same for each 2 m road, since no more bikes fit on one than on another. The library is for comparing widths, and a surveyed plan is never exact.
- *What it did:* making the far end 1 cm *narrower* helps more than widening the stop line by a meter. The last column is for a mix of 2,500, over 630 s.

  | Drawing | Missed greens | Finished |
  |-|-|-|
  | Exactly 2 m | 441, 928, 252 | 217, 216, 221 |
  | 1.99 m at x = 30 | 37, 110, 34 | 243, 241, 246 |
  | 2.01 m at x = 0 | 45, 107, 34 | 242, 235, 246 |
  | 2 m, turned 37° about the origin, with a section every meter, rounded to 1 mm | 14, 34, 12 | 262, 261, 264 |
  | The same, rounded to 1 cm | 2, 11, 3 | 272, 268, 279 |
  | For comparison, 3 m at x = 0 | 70, 178, 60 | 249, 239, 233 |

**2. Queues on a path and its branch shut a third path for most of an hour, even if it has priority.**
- *Input:* path 0 is 3 m wide, with sections at x = -30, 0, 20, 30 and 50, and a mix of 500. Path 1 is 3 m wide, with north-south sections centered on (0, 0), (10, -1), (20, -1) and (30, 0). It branches off path 0 at x = 0 with a share of 0.3, and joins it at x = 30. Both have priority 1, and a light at x = 20: path 0's is green from 40 to 60, and path 1's from 10 to 30. Path 2 is 2 m wide, and runs north along x = 10 from y = -30 to 30, with a mix of 400, no light, and priority 0 or 2. Run an hour.
- *Right answer:* path 2's riders get turns. NOTES.md says that a queue that blocks a crossing gives up its priority until those it held up are moving.
- *What it did:* at either priority, rider 79 stands at (10.65, -3.45) from 320.7 s to the end of the hour. Only 33 of path 2's 407 riders finish, while 307 finish on path 0.

**3. A crossing's `blocked_time` can be longer than the run.**
- *Input:* path 0 is 2 m wide, with sections at x = -30, 0, 8 and 30, and a mix of 1,200. Path 1 is 2 m wide, with north-south sections centered on (0, 0), (8, -2) and (30, -2). It branches off at x = 0 with a share of 0.5. Each has a light at x = 8, green from 45 to 60. Advance by 6000, and call `crossing_totals`.
- *Right answer:* 4403 tenths, which is how long the frame's blockages show that crossing as blocked. It can't be over 6000.
- *What it did:* it gives 7749. In bug 2's hour, the crossing of paths 0 and 1 has 6,876 s.

**4. Riders lock each other in for good, on about one drawn network in 300.**
- *Input:* `run_crowd(seed)` in hosts/rust/tests/turns/main.rs, with seed 3617, 2017, 2094, 2293, 2515 or 2631. They came from trying 2000 to 2899 and 3000 to 3899.
- *Right answer:* everyone finishes, by rule 7 of NOTES.md. Every light keeps turning green, and nobody arrives after 40 s.
- *What it did:* between 4 and 34 riders are left, and an hour later none has moved. Seed 3617 is the smallest: four riders stand on path 1 around (9, 0), just before a bend, with nobody else on any path.

**5. A straight, centered bay can cost a third of the riders.**
- *Input:* a 3.5 m path from x = -45 to 50, which is 4.5 m wide from x = -12 to 0, and 3.5 m at x = -12.5 and x = 8. Its light at x = 0 is green from 45 to 51 in a cycle of 51. The mix is 4,000 electric bikes an hour, with no pairs. Run 540 s.
- *Right answer:* at least 157 finish, by rule 8, since 196 do without the bay. Neither of that rule's exceptions applies.
- *What it did:* 133 finish, and seeds 2 to 4 are alike. With greens of 10 s, it's 235 against 348. All five of the 240 bays that broke the rule had only electric bikes.

**6. Two bikes overlap by 12.8 cm at a fork.**
- *Input:* `run_crowd(2176)`, as in bug 4.
- *Right answer:* at most 10 cm, as README.md promises where paths part.
- *What it did:* rider 30, on path 1, is that far into rider 27, on path 0, at 148.9 s.

### Known gaps, for the owner to decide
Each is in README.md or NOTES.md, and could still hurt a user.
- **A junction with all four left turns is refused.** Take four one-way tracks round a crossroads, each with a left turn onto the next. Four lefts lead back to the start, so it's `LeadsBack`. The same rule leaves no way to draw a whole roundabout. Should a ring be allowed?
- **A two-way track whose halves overlap by 5 cm becomes one long crossing.** With a mix of 600 each way on 120 m, 63 riders finish on one half in 30 minutes, against 250 at 4 cm. No blockage is reported, and the only other signs are the riders outside and an entry in `crossing_totals`.
- **A queue that runs off its outline blocks nothing.** Take bug 1's exact road, with a track across it at x = -16. That's blocked for 249 s of 600. If the road is only drawn from x = -10, nothing is reported.
- **A green that's extended just as it ends still counts as missed** (the open question in NOTES.md). With 20 riders waiting, extending a green of 45 to 48 s to 75 s gives 16 missed greens if it's done at 48.0 s, and none at 47.9 s. All 20 get through either way.
- **A bay whose way out is to one side** (the known fault) is still there. With the way out 1 m to the side, 167 riders finish with a 4 m bay, against 235 without.
- **A cargo bike can be refused on a winding route that's drawn at least 1.2 m wide.** `run_crowd(2338)` and `run_crowd(3689)` stop with `TooNarrow`.

## 2027-01-08, a second review, of the same code (dc1eb86)
**Tried,** from Rust callers that aren't committed: one road drawn as two linked paths, T-junctions, forks and bends at each width, two lights close together, joins just before a light, crossroads with lights, arcs of up to 360 pieces, drawn straight paths with steps and pinches, and mixes on the drawn networks. Nothing panicked. I saw no bug in lone passes, lone companions, arrival rates, arguments that are out of range, or the demo's arguments.

Places, greens, mixes and seeds are written as in the review above.

### Bugs, worst first
**7. Where the ways part at the stop line, widening a path multiplies its missed greens.**
- *Input:* a T-junction. Path 0 has sections at x = -60 and 0, a mix of 800, and a light at x = 0, green from 45 to 60. Two branches leave at x = 0, each with a share of 0.5. One turns a quarter left and one a quarter right, in six equal pieces with an inside edge of 3 m radius, and they run on to y = 40 and y = -40. All three paths have one width. Run 30 minutes, with seeds 1, 2 and 3.
- *Right answer:* a wider path does about as well or better, since it has all the room of the narrow one. README.md warns that a fork leaves a 4 m path "hardly better" than a 2 m one, but not that it's far worse. The association would be told to build narrow.
- *What it did:* 5 m is worse than even 1.5 m. The last column is for a mix of 2,000 over 630 s, with seeds 1 and 2.

  | Width | Missed greens | Finished |
  |-|-|-|
  | 1.5 m | 103, 278, 49 | 134, 133 |
  | 2 m | 15, 20, 15 | 163, 162 |
  | 2.25 m | 61, 104, 37 | 148, 146 |
  | 3 m | 499, 171, 78 | 132, 127 |
  | 4 m | 448, 799, 137 | 109, 128 |
  | 5 m | 1065, 1287, 251 | 125, 98 |

  With path 0 going on to x = 40 in place of the left turn, 2 m has 6, 6 and 10 missed greens, and 4 m has 253, 38 and 66. With the T's stop line at x = -2, 2 m has 3, 11 and 7, and 5 m has 36, 50 and 20.

**8. Drawing a road as two paths that meet on a crossing triples its missed greens.**
- *Input:* path 0 is 2 m wide, with sections at x = -60, -10, 0 and 30, a mix of 800, and a light at x = 0, green from 45 to 60. Path 1 is 2 m wide, and runs north along x = -10 from y = -40 to 40, with a mix of 400 and priority -1. Then end path 0 at x = -10, and join it onto section 0 of a path 2, which has the rest of the road, the light and no mix. Run 30 minutes.
- *Right answer:* the same both ways, since the ground, the riders and the priorities are the same. Map data usually splits its lines where they cross. Cut at x = -8 or -3 instead, the road does have exactly the same missed greens.
- *What it did:* seeds 1 to 10 have 1,582 missed greens on the whole road, and 4,735 on the cut one. Each seed has more. Seed 1 has 31 against 349, and its track is blocked for 383 s on the whole road, and for 764 s and 786 s at the cut one's two crossings. Linking the halves by a branch with a share of 1 gives 330.

**9. A road that's drawn as two linked paths is reported as blocking itself.**
- *Input:* path 0 is 2 m wide, with sections at x = -60 and -1. It joins section 0 of path 1, which has sections at x = -1, 0 and 30, and a light at x = 0, green from 45 to 60. Add one ordinary bike to path 0 at 5 m/s, and advance by 600.
- *Right answer:* no crossing and no blockage. The outlines don't overlap, and README.md says "An end that's linked to another path reaches no farther than its section", as does NOTES.md.
- *What it did:* there's a crossing at (-2.3, 0), which the lone rider blocks from 14.0 to 46.2 s. With path 1 as a branch of path 0 instead, it's at (0.3, 0). On bug 8's road, cut at x = -8, path 2 blocks the track for 86 s, though it begins a meter clear of it, and the road blocks itself for 859 s.

**10. Before two lights that are close together, one rider can stand for 26 minutes while those behind go by.**
- *Input:* a path with its right edge on y = 0. It's 3 m wide at x = -30 and 0, and 2.5 m wide at x = 0.5, 3 and 30. In a cycle of 40, its light at x = 0 is green from 0 to 10, and its light at x = 3 from 20 to 30. A mix of 800, for an hour, with seed 3.
- *Right answer:* someone in the second row gets through in a few greens. On a path that's 2.5 m wide throughout, nobody stands for over 28 s with seed 1. NOTES.md allows for ten greens in a bay 25 m long, under an endless queue.
- *What it did:* rider 263 stands at (-3.05, 2.62), 2.1 m short of the line, for the last 1,559 s. They miss 56 greens in all, while 526 riders finish in the hour. Seeds 1 and 2 have stands of 601 s and 759 s. With a mix of 500, which the path keeps up with, they're still 360 to 559 s.

### Known gaps, for the owner to decide
- **An earlier light hides the next one's missed greens, even if it's always green.** Riders only wait for their next stop line, as NOTES.md says. Give bug 1's exact road a second light at x = -8 that never turns red, such as a pedestrian light that nobody presses. The same 625 riders finish, but the missed greens fall from 441 to 7. Should those who queue back through a green light be waiting for the red one?

### Seen, and not followed up
With a mix of 300 on each starting path, 17 of the networks that `Network::draw` gives for seeds 0 to 599 had someone stand for over three minutes out of ten. Seeds 191 and 298 have only three paths. These may be bugs 2 and 4 again, so try them once those are fixed.
