# Notes

## Open questions about the spec
Each has the answer that the library takes today.
- **May a wider waiting area miss more greens?** It does if it narrows soon after the line, since riders merge slowly from a stand. With 800 riders an hour and 15 s of green a minute, a plain 2 m path misses none. A bay of 6 m that ends half a meter after the line misses about 600, and one that tapers over 8 m about 25. Real riders may merge better, so this could count unfairly against widening.
- **Who is "a waiting rider"?** One who has dropped below walking pace (1.2 m/s) within 15 m of their next stop line, or within 5 m behind someone who is waiting for it. They wait until their front wheel is over the line. That includes someone who joined the queue during the green, someone whom cross traffic holds up within those distances, and a queue that runs off the start of the outline. The first rider outside is taken to stand at the start, and once they're waiting, so is everyone behind them.
- **Whose are the "current speeds" of a pass?** Everyone else's. The overtaker may speed up to their cruising speed, or a rider who had slowed behind another could never pass. The gap has to stay free both at their current speed and at any higher one.
- **Does one wheel across a path block it?** Yes, all of it, since riders don't thread through a queue. Real ones do, so this overstates the delay to cross traffic.
- **Do riders turn from one path onto another?** No. A turn is a path of its own, and wherever it overlaps another, the two take turns as at a crossing. Riders of two paths can't share a queue. So two paths that are drawn over one approach report each other as blocked at nearly every red, and get far fewer riders through than one would.
- **What about the part of a bike that's off its outline?** It isn't kept clear of other paths. A bike sticks out by up to its length as it enters and leaves, and also where it cuts a corner. That part can be drawn over a rider of another path, by as much as 40 cm at the corners that were tried. So begin and end each path 3 m clear of the others. Ruling it out would make crossings of paths that only lie end to end, or side by side around a bend.
- **May bikes of one path be drawn overlapping?** They can be, where it bends tightly or crosses itself. A queue around a bend of 2 m radius overlaps by up to 50 cm, so a waiting area there holds too many. At 8 m it's 2 cm.
- **Do riders who are boxed in drop back to get out?** No. Companions and a stranger can end up in each other's way, and stay apart or slow until the path or the traffic changes. That happened to 5 of 3000 random groups on a long, wide path.
- **Are the riders realistic?** Their sizes, speeds and habits are plausible guesses, and haven't been fitted to counts at a real junction.

## Rules that must always hold
1. A rider begins overtaking only when the gap fits the bike's width, and lasts long enough at current speeds.
2. Companions drop into single file where the path narrows, and ride together where there is room.
3. Each green phase that a waiting rider fails to use is counted exactly once.
4. Nobody rides through another bike, or off the path.
5. Nobody rides through a red light.
6. A crossing is reported as blocked when a queue stands on it, and not when riders only pass over it.
7. Nobody vanishes, and riders never lock each other in for good while the lights keep turning green.

## Other rules that a user would notice
- Bikes measure 1.9 by 0.7 m (ordinary), 1.9 by 0.75 m (electric) and 2.6 by 1 m (cargo). Those from a mix cruise within 30% of 4.8, 6.2 and 4.3 m/s.
- Riders come onto a path no faster than lets them stay behind everyone who is riding on it.
- Riders keep right, and pull out to the left to overtake, with 20 cm to spare. A pass covers the rider it's for, and anyone no farther ahead. Filtering past those who are below walking pace isn't overtaking. If they set off, the rider brakes, but may be too near to stay behind.
- Companions come in twos, at the slower one's speed. They ride abreast where the path is 40 cm wider than both bikes, but may queue side by side in less, and then one stays below walking pace until the other is clear. One who gets through a light doesn't stop for the other. While both are riding, the one ahead eases off by up to 30%, but stays faster than any slower stranger between them.
- Stopping riders fill an area from the front and the sides, 5 cm apart. They keep a bike's length of paving ahead to ride out on, so the last 2 m of a bay that ends abruptly stay empty.
- There's no amber, so give its usable part as green. Riders stop for a green that they can't make, and one who misjudges it, or is cut off, stops dead.
- Between equals, who comes from the right is judged where they enter the crossing. If neither does, as when two paths begin together, the one that's listed first goes first.
- Riders enter a crossing even if the queue beyond has no room for them.
- A blockage begins when a rider stands still on the crossing, and ends when nobody on it is below walking pace.
- A queue that blocks a crossing gives up its priority until those it held up are moving. A stream that keeps rolling doesn't, however long the others wait.
- Any rider holds back from a crossing if taking it could lock queues in a ring.
- Every overlap of two outlines is a level crossing, though up to 4 cm is ignored. On each path it takes in the full width, even if it's slanted. A path isn't checked against itself.
- A path's width is measured square to the riders, so sections should be square to it, or mitered at a corner. A corner that isn't mitered is as narrow as the narrower of its two pieces, and pinches the other for up to 3 m. Riders go straight through a sideways step in the edges if that costs them less width than turning would. Distances are those along its middle, so bikes can be drawn overlapping on the inside of a tight bend.
- Where a path bends or a section is askew, riders keep back from stop lines and crossings far enough that no corner of any kind of bike would be over them. That's half a meter for a line at 45 degrees, and standing in that margin of a crossing blocks it. A rider who's caught in the margin of a stop line hasn't passed it, and waits there for the next green.
- A queue that runs off the start of its outline has no positions there and blocks nothing, so draw the approaches long enough.
- A path is refused for a kind of bike that couldn't get through it. One whose edges both zigzag by meters within a few meters is measured too narrow, and may be refused though the bike would fit.
