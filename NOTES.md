# Notes

## Rules that must always hold
README.md lists the known faults, which break some of these.

### Riding
1. A rider begins overtaking only when the gap fits the bike's width, and lasts long enough at current speeds.
2. Companions drop into single file where the path narrows, and ride together where there is room.
3. Nobody rides through another bike, or off the path. That includes coming on, leaving, rounding a bend and where paths part or join, within the limits in README.md.
4. Nobody vanishes. Every rider takes exactly the route that they were given, and from coming on until they finish is on exactly one path.
5. While the lights keep turning green, riders never lock each other in for good, and queues never keep a crossing shut for good.

### Lights and crossings
6. Nobody rides through a red light. A light shows its latest times, and they apply to every rider who comes to it, whatever their route.
7. Each green phase that a waiting rider fails to use is counted exactly once, however many paths its queue runs back over.
8. A crossing is reported as blocked when a queue stands on it, and not when riders only pass over it. Each moment at which it's blocked counts exactly once in its total.

### Comparing layouts
9. A bay of up to 6 m never costs a path more than a fifth of the riders that it gets through from a long queue, also where they turn in it or after it. It's compared with a path of the plain width, from the same way in to the same way out. A bay that's gone within an eighth of a turn, with an inside radius of up to 3 m, may cost more.
10. Where the ways part, a wider path does about as well as a narrower one, or better. A bay before a fork may have up to half as many missed greens again as no bay.
11. How a junction happens to be drawn, to within a centimeter, or in one path or several, hardly changes how many riders get through it, unless it changes which bikes fit abreast. At any width, a road whose edges stray by up to 5 cm does about as well as one of its narrowest width, and hardly better than one of its widest.

## Other rules that a user would notice
These are the ones that neither SPEC.md nor README.md gives.

### Riders
- Bikes measure 1.9 by 0.7 m (ordinary), 1.9 by 0.75 m (electric) and 2.6 by 1 m (cargo). Those from a mix cruise within 30% of 4.8, 6.2 and 4.3 m/s.
- Riders come onto a path no faster than lets them stay behind everyone who is riding on it.
- Riders keep right, and pull out to the left to overtake, with 20 cm to spare. A pass covers the rider it's for, and anyone no farther ahead. Filtering past those who are below walking pace isn't overtaking. If they set off, the rider brakes, but may be too near to stay behind.
- The "current speeds" of a pass are everyone else's. The overtaker may speed up to their cruising speed, and the gap has to stay free both at their current speed and at any higher one.
- Companions come in twos, at the slower one's speed. They may queue side by side where the path is too narrow for them to ride abreast, and then one stays below walking pace until the other is clear. One who gets through a light doesn't stop for the other. While both are riding, the one ahead eases off by up to 30%, but stays faster than any slower stranger between them.
- Companions go by the whole paved width, slivers included.
- Riders who are boxed in don't drop back to get out. Companions and a stranger can stay apart or slow until the path or the traffic changes.
- A rider who stands may step aside, and back once. After that they rest before each change of direction, for 0.5 s, then 4.5 s and from then on 20 s. If it's to get out of a bay, they rest for 2 s at most.
- Riders' sizes, speeds and habits are plausible guesses, and haven't been fitted to counts at a real junction.

### Waiting and missed greens
- Those who are waiting include someone who joined the queue during the green, and someone whom cross traffic holds up near enough to the line or its queue. The first rider outside is taken to stand at the start, and once they're waiting, so is everyone behind them.
- The next stop line is the next on the rider's own route, and distances are measured along that route. Someone who's stuck in the queue and bound elsewhere, on a path or outside, misses nothing there and doesn't break it. They stay part of it as it moves off.
- There's no amber, so give its usable part as green. Riders stop for a green that they can't make, and one who misjudges it, or is cut off, stops dead.

### New times for a light
- A green that new times cut short is missed at the time of the change. Its riders are counted as time next advances, so they aren't in a frame or in totals that are taken before that. If the new times are green at that moment too, it carries on as one green.
- If new times carry a green on from the very moment that it ended, those who were reported as missing it stay counted, even if they then get through. They aren't counted again when it does end.
- If a light is given times more than once at one moment, only the last count. A green that's replaced at the moment it begins is missed by nobody.
- Riders have no warning of new times, so one who's too near a light that turns red at once stops dead at its line.

### Links and routes
- The two sections of a link have to match within 4 cm at both edges. A path has at most one link of each kind, and nobody can start on a branch.
- Links are refused as a loop even if a share of 0 would keep everyone off it. A mix or a rider is refused if the bike could be sent along a route that's too narrow for it.
- If several paths have faults and there are no links, the first of those paths is named. With any link, every outline and stop line is checked before any mix.
- A stop line on a shared section holds everyone who rides over it, whichever path lists it.
- A junction is refused if more than one path has a light on the same shared section, and the highest-numbered of them is named. A light for those who turn needs a section of its own.
- Each rider's whole route is drawn as they arrive, and companions share one. Routes depend on the seed and the shares, and not on widths, lights or priorities. The viewer may name a rider's branches instead, in any order, and whatever their shares.
- A branch takes its share of all who reach its section, including those who have just joined there. The rest ride on, go along the path that theirs joins, or finish.
- A rider changes path as their front wheel passes the shared section, and only finishes where their route ends.

### Forks
- Up to a branch everyone is one crowd, and nobody gives up their turn because it's jammed. Where the two ways still overlap, nobody has priority, and riders who are going different ways follow one another, unless they're on their own sides. At a join, the usual priorities apply, and two standing queues take turns.
- Near a fork, a rider keeps their line and begins no pass while someone close by is going another way. One who stands where the ways still overlap holds up those who would have to follow them.
- At a fork, with a bay or without, riders wait on the side that their way leaves from. They cross over as they come up to the queue, and give up a row or more for it, but take the other side if their own is much fuller. A way that leaves between two others has no side.
- Two riders who are each on their own side of a fork go through it side by side, or past one another. While both ways are in use, nobody in the fork moves sideways more than their way needs. If the ways cross back over each other, everyone follows one another.
- Before a fork, or in a bay of 25 cm or more with a bend ahead, riders stand as far apart as the turn needs, often 15 to 25 cm, so it holds a few less. They give up a row rather than stand astride two files, and each row stands a few centimeters back toward its sides. At green nobody there waits for a gap: the rows go in turn, each from the inside out.

### Bays
- Stopping riders fill an area from the front and the sides, 5 cm apart. They keep a bike's length of paving ahead to ride out on, so the last 2 m of a bay that ends abruptly stay empty. They'd rather stand in line with a file of the narrowing ahead than astride two. If that leads straight on and is under 1.75 m wide, they're slow to stand over 2.25 m from it, so a bay on one side can hold about a fifth fewer.
- When a bay with no turn ahead empties, those in line with the way out ride on, and its first row joins them from the inside out, each letting those beside them go first. Those behind that row wait for a gap of 6 m, for 30 s, or until they've moved up at the next red. The crowd steps sideways at 1.2 m/s instead of 0.7. It follows at the usual 0.7 s where the bay is up to 10 cm wider than its way out, and closes up evenly to 0.3 s at 50 cm or more. Nobody in it begins to overtake, and companions don't seek each other's side, until it has merged or they're through.
- Later riders may get out ahead of those in a bay, which shifts missed greens onto those at the sides. Under an endless queue, a bay 25 m long can keep someone for ten greens.
- Where a bay narrows round a bend, riders cut across the bend from its way in to its way out, by up to some 30 degrees. On a path narrower than 2.7 m, those who take a branch keep a little to its side. If the path is narrower than 1.8 m and has no bay on that side, those who ride on keep up to 30 cm to the other, or less if under a fifth turn, and so ride slightly aslant as the bay narrows.
- Where a straight bay's way out is to one side of its way in, riders cut across to it as the bay narrows, by up to some 20 degrees. If that would take a sharper swerve, or the bay ends abruptly, they do less of it or none, and change lines instead.

### Crossings
- One wheel across a path blocks all of it, since riders don't thread through a queue. Real ones do, so this overstates the delay to cross traffic.
- Every overlap of two paths is a level crossing, even if they only lie end to end with no link, though up to 4 cm is ignored, except where a cargo bike sticks out (see below). On each path it takes in the full width, even if it's slanted. A path isn't checked against itself.
- A path takes in the ground that a bike covers as it comes on and rides off. That's 2.6 m beyond each end, or 1.9 m if no cargo bike fits the path, and nothing at an end that's linked. On a path with links, it's the width of that end that counts. A rider who would come on in a crossing waits outside until it's theirs, and keeps any priority meanwhile.
- A start that another path joins is linked, and so is an end that a branch leaves. Anyone who still comes on or rides off there takes turns for the ground beyond it, but no crossing or blockage is reported for that ground.
- A crossing that a link cuts in two is reported once for each pair of paths. Riders take it as one, unless the link changes who gives way.
- On a tight bend of a narrow path, a cargo bike sticks out, first on the outside and then on both sides. If the path is at least 1.2 m wide, and that could put it 10 cm into a bike of another path, the place is a crossing. So there even 2 cm of overlap may be one, though two bends that run edge to edge have none. If the path is narrower than 1.2 m, the cargo bike can be drawn up to 23 cm into any bike on a path right alongside.
- Where a path bends or a section is askew to their lines, riders keep back from stop lines and crossings far enough that no corner of any kind of bike would be over them. That's half a meter for a line at 45 degrees, and standing in that margin of a crossing blocks it. A rider who's caught in the margin of a stop line hasn't passed it, and waits there for the next green.

### Giving way
- Between equals, who comes from the right is judged where they enter the crossing. If neither does, as when two paths begin together, the one that's listed first goes first.
- Riders enter a crossing even if the queue beyond has no room for them.
- A queue that blocks a crossing gives up its priority until those it held up are moving, including the first five who were kept outside. A stream that keeps rolling doesn't, however long the others wait. If those who were let through then stand on the crossing themselves, their turn is over.
- Where a rider needs several queues out of the way at once, each stays back until the others have left too. It doesn't wait for one that has stalled with no red light at its head.
- Any rider holds back from a crossing if taking it could lock queues in a ring, or if a queue that runs round a loop could come back to it.

### Outlines
- A path's width is measured square to the riders, so sections should be square to it, or mitered at a corner. A corner that isn't mitered is as narrow as the narrower of its two pieces, and pinches the other for up to 3 m. Riders go straight through a sideways step in the edges if that costs them less width than turning would. They also go straight through a bay whose sections are slanted. Distances and speeds are those along its middle.
- On a bend, near a slanted section or where they cut across a bay, riders leave as much more room behind and beside each other as any line there needs, so fewer may fit abreast. The one behind gives way, and may have to stop dead. A bike is drawn wide of its line where it would cut the inside edge.
- Riders don't use a sliver of width that their route loses farther on, however far that is. A sliver is up to 10 cm in all, or 20 cm if the width has two or more peaks of 3 to 20 cm. A taper that takes more is a real narrowing, however finely it's drawn, and so is any in the last 3 m before a bend. A route keeps its slivers if some bike couldn't get through without them.
- A single widening of 11 to 20 cm is a bay. It's only taken for a sliver if the width keeps going up and down elsewhere on the route too.
- Where both edges step aside by no more than a sliver, riders' lines step with them, so bikes are drawn slightly aslant there.
- A path is refused for a kind of bike that couldn't get through it. One whose edges both zigzag by meters within a few meters is measured too narrow, and may be refused though the bike would fit.
