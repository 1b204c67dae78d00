# Bicycles at the Junction

A library, for a viewer written in Rust, that simulates cyclists at a junction without fixed lanes. You give it path outlines, the links between them, signal times, priorities and a mix of bikes. Its riders ride abreast, overtake, turn, give way and bunch at red lights, and it returns their positions, the greens that they miss and the crossings that their queues block.

## Try it
Build the crate, and run the small caller in hosts/rust:

    stet build --lib rust junction.stet -o dist/rust
    cargo run --quiet --manifest-path hosts/rust/Cargo.toml

It sends the same rush hour through waiting areas of five widths, each between a two-way track and a red light:

    width  riders  missed greens  track blocked
    2.0 m     804           3252         2176 s
    3.0 m     804            188          689 s
    4.0 m     804            123          284 s
    5.0 m     804             38           59 s
    6.0 m     804             40           59 s

Given a width and a time in seconds, it draws that moment:

    cargo run --quiet --manifest-path hosts/rust/Cargo.toml -- 2 284 > dist/junction.svg

Put `turn` first, as in `-- turn` or `-- turn 2 284`, for a junction with a turn. Its waiting area is 3 m farther from the track, and half of those who ride north turn right into it:

    width  riders  missed greens  track blocked
    2.0 m     889           2691         2213 s
    3.0 m     889            365          934 s
    4.0 m     889            131          316 s
    5.0 m     889             71          111 s
    6.0 m     889             67           34 s

## Call it
Add `stet_junction = { path = "dist/rust" }` to your dependencies. Places are in meters, with x to the east and y to the north. Times are in tenths of a second.

```rust
use stet_junction::{CyclePath, Green, Junction, Mix, Point, Section, Signal};

fn main() -> Result<(), Box<dyn std::error::Error>> {
    // An outline is a list of lines across a one-way path. The second is the stop line here.
    let section = |x| Section { left: Point { x, y: 2.0 }, right: Point { x, y: 0.0 } };
    let greens = vec![Green { start: 450, duration: 100 }];
    let path = CyclePath {
        outline: vec![section(0.0), section(60.0), section(90.0)],
        signals: vec![Signal { stop_line: 1, cycle: 600, greens }],
        priority: 0,
        mix: Mix { ordinary: 700.0, electric: 300.0, cargo: 50.0, in_pairs: 0.2 },
    };

    let mut junction = Junction::new(&[path], 1)?;
    for _ in 0..5 {
        let frame = junction.advance(600)?; // An animation would advance by 1.
        println!("{} riders, {} missed a green", frame.positions.len(), frame.missed_greens.len());
    }
    Ok(())
}
```

| Call | What it does |
|-|-|
| `Junction::new` | Checks the paths, and finds where they cross. A seed brings the same riders to any layout. |
| `Junction::with_links` | Does the same for paths that branch and join. |
| `advance` | Simulates some time, and returns positions, lights, missed greens and blockages. |
| `add_rider`, `add_companions` | Add riders of your own, such as those from a count. The shares give them a route. |
| `add_rider_via`, `add_companions_via` | Do the same, and name the branches that they take, if any. |
| `set_signal_times` | Gives one light a new cycle and new greens, between advances. |
| `path_totals`, `crossing_totals` | Sum up the run so far, including how many turned onto and off each path. |
| `bike_size` | Gives a bike's length and width, for drawing. |

junction.stet has these calls, and src/riding.stet is the place to start on how riders behave. Read NOTES.md before you quote a result, since it lists what the model assumes.

An hour of the demo takes a few seconds. An hour of eight jammed paths, with some 500 riders on them, takes about half a minute. With as many jammed on one very wide path, it takes several minutes.

## New times for a light
Between advances, name a path and one of its lights, and give that light a new cycle and new greens. Here light 0 of path 0 gets 25 s of green a minute after the first ten minutes, to see whether that clears its queue:

```rust
let before = junction.advance(6000)?.missed_greens.len();
junction.set_signal_times(0, 0, 600, &[Green { start: 300, duration: 250 }])?;
let after = junction.advance(6000)?.missed_greens.len();
```

The times apply at once, and until you give others. Their cycles count from time 0, so lights with the same cycle stay in step. With no greens, the light stays red. The stop line, the other lights, the riders and the totals carry on. A path or a light that doesn't exist is refused, as `Problem::NoSuchPath` or `Problem::NoSuchSignal`.

If the new times cut a green short, those who are waiting have missed it. They're reported with the time of the change, by the next `advance` that simulates any time. NOTES.md says what happens if you give times just as a green begins or ends.

## Branches and joins
A branch begins at a section of another path, and a joining path ends at one. Here path 2 is a turn, which takes half of those who reach section 1 of path 1 to section 1 of path 0:

```rust
let branch = Branch { path: 2, off: 1, section: 1, share: 0.5 };
let join = Join { path: 2, onto: 0, section: 1 };
let mut junction = Junction::with_links(&paths, &[branch], &[join], 1)?;
junction.add_rider_via(1, &[2], Bike::Ordinary, 5.0)?;
```

A stop line on a shared section holds everyone who rides over it, and only one path may have a light there. For a light that holds just those who turn, use a later section of the branch.

A refusal is a `Problem` that names the path at fault. A position's `path` is the one that the rider's front wheel is on.

**A branch with no bay costs flow,** since riders who are going different ways follow one another where the ways still overlap, and nobody picks their side beforehand. These many get through ten greens of 15 s from an endless queue, with a quarter turn to the right 2 m after the stop line:

| Width | Nobody turns | A tenth turn | Half turn |
|-|-|-|-|
| 2 m | 211 | 200 | 186 |
| 4 m | 482 | 336 | 194 |

So an even split costs a 2 m path about an eighth, and a 4 m path three fifths, which leaves it hardly better than the narrow one. Where exactly every second rider turns off a 2 m path, 20 get through a green instead of 24. Real riders sort themselves by side, so this overstates the cost on a wide path.

**In a bay, riders do sort themselves by side,** and the two ways leave it side by side. These many get through ten such greens on a 2 m path, with a bay 6.5 m long and a quarter turn to the right from the stop line. The turn has an inside edge of 3 m radius, and narrows to 2 m as it goes:

| Who turns | No bay | 3 m | 4 m | 6 m |
|-|-|-|-|-|
| A fifth | 194 | 210 | 210 | 206 |
| Half | 169 | 199 | 204 | 189 |
| Everyone, on one path with no links | 169 | 197 | 205 | 192 |

So here a bay gains a little. Some of that is because only its riders sort themselves and follow closely as they merge, so don't quote it as a measurement. A bay on a narrower path, or far before the turn, can still cost up to a fifth.

Each different route that riders have taken adds work to every step, so a chain of many forks runs slowly.

## Bays, ends and bends
- **A bay that ends abruptly** costs a path some of the riders that it gets through from a long queue, since they have to merge. A 6 m bay that's back to 2 m half a meter after the line costs about 2%. Other layouts cost up to a fifth, most of all where the path only just fits its files of riders. This is an assumption, and not a measurement of real riders: they were made to merge briskly enough to stay within that fifth. A bay that's gone within an eighth of a turn, with an inside radius of up to 3 m, may cost more, and up to two fifths has been seen.
- **Known fault: a straight bay whose way out is to one side of its way in** should stay within that fifth too, and doesn't. With a 2 m way out along one edge, a 4 m bay costs up to a third, and a 6 m one nearly half. That's against a 2 m path from the same way in to the same way out.
- **A path reaches 2.6 m beyond each end of its outline,** since bikes cover that ground as they come on and ride off. So a side path that ends at or near another has a crossing with it. An end that's linked to another path reaches no farther than its section.
- **Bikes overlap by no more than 10 cm** where a path is straight, or bends with an inside edge of 1.5 m radius or more, drawn in pieces of at most 15 degrees. That includes where paths part or join. Sharper corners, and a path or a route that crosses itself, are accepted with no such promise. Nor does it cover a cargo bike that sticks out of a tight bend, on a path narrower than 1.2 m, into a path alongside (see NOTES.md).

## What's proved
The library straightens each route, which without links is one path, and the proofs are about riders on that straightened route. Here "riding" is going at walking pace (1.2 m/s) or more.

Two jobs that these rules share are only tested:
- **Going between your plan and the straightened route.** That's joining up its paths, measuring its width, finding the crossings and working out where to draw each bike.
- **Giving each rule the right facts at every step.** Those are the time, the route's lights, and where riders of other routes are on its ground.

The rules:
- **Overtaking.** A rider only begins a pass if the gap is paved for all of it, and stays clear until they can be past, as long as everyone else keeps their speed and line. They then steer only toward that gap, and the pass ends when its time is up, if not before. A rider who is beside a riding stranger and a little behind, with no pass that covers them, goes no faster than the stranger was going or else brakes hard. A frame's `is_overtaking` is true of exactly those who hold a pass. It's only tested that nobody gets ahead without one, and that riders do overtake and reach their gap.
- **Companions.** They only ride side by side where the path is at least 40 cm wider than both bikes together. Each move is checked as it's made, and held to a walk if need be. They choose single file exactly where the path in sight is narrower than that, and the one behind is then given a lower speed than a companion who's riding beside them. It's only tested that they act on this and drop into file, that they're paired as they arrive, and that they come together again.
- **Who is waiting.** A rider begins waiting exactly when they drop below walking pace within 15 m of their next stop line, or within 5 m behind someone on their route who is waiting for it. They wait until their front wheel is over the line. That holds however far back the queue goes, and off the start of the outline too. Who else waits, behind riders of other routes, is only tested.
- **Missed greens.** When a green runs out or is cut short by new times, each rider who is waiting for it is counted once. Nobody else is counted, and nobody at any other time. If new times carry a green on from the moment that it ran out, those who were just counted stay counted, and aren't counted for it again. Each count is in exactly one frame, and in the total of the path that has the light.
- **Collisions.** No move puts a bike off the path, or onto another bike of its route or on its ground. Riders of two routes that have to take turns at a crossing are never on it together. Each move is checked as it's made, and cut short if need be. It's only tested who has to take turns, that a crossing is long enough to keep bikes apart on your plan, and that they overlap by at most 10 cm on bends, forks and joins.
- **Red lights.** No front wheel goes over a stop line while its light is red. This too is checked on each move. The line is the section that you named, and it's where missed greens are judged as well.
- **Nobody vanishes.** Each rider who has arrived belongs to exactly one route, and is outside it, on it, or has ridden off its end. The totals add up to all of them, and a frame has one position for each who is on their route. It's only tested that this is the route that you named or that the shares drew, which path they're counted for, and how many turned.
- **Blockages.** One begins exactly when a rider stands still on a crossing, and lasts while anyone of that path on it is below walking pace. A crossing's blocked time grows by one for each step in which either path blocks it, or both. Finding who is on each crossing, and passing the blockages and that time on to the frames and totals, are only tested.
- **New times.** A frame shows each light by its latest times, and every route that has the light goes by them, including one that nobody had taken yet. Giving them changes nothing else: not the stop line, another light, a rider, who is waiting or a total. They're refused exactly when there's no such light, and then nothing changes. What the refusal says is only tested.
- **Refusals.** A refused call to add a rider or companions changes nothing. Which calls are refused is only tested.

**Nothing proves that riders keep moving,** or how many get through a green. REVIEWS.md has layouts where they lock each other in for good, and other faults that the tests miss.

## What's only tested
Packing, priorities and arrivals have examples. What a bay costs is compared with the plain path on drawn layouts, over ten greens each, both straight and with a branch or a bend. Where riders wait, and which of them may leave a fork side by side, are only tested too. Crowds are also sent from Rust through 650 random junctions, whose paths are straight, wind, turn corners and cross at any angle, begin or end at each other, bend down to the limit, or touch a bend that cargo bikes stick out of. On all of them, everyone has to get through, bikes of different paths mustn't overlap by 4 cm where both are over their outlines, and anyone who stands on another path has to show up in the blockages and their totals. On the last three kinds, whole bikes are compared in every frame, on their outlines or off them. On the straight ones, red lights, missed greens, single file, overtaking and the cause of each blockage are judged too, from the frames alone.

Other crowds go through some 55 drawn networks of branches and joins, with lights anywhere, and 20 drawn bays that they turn out of. Judged from the frames alone, everyone has to ride exactly their own route to its end without a jump, keep within the limits on overlaps, and show up in the blockages and totals. Nobody may miss a green twice, or at a line that's off their route. The same is asked on 20 more networks, whose lights keep being given new times without warning. Mixes are run through a fork and a join, to check the shares and that neither side of a join is starved. slow/hosts.sh tries more bays, bends and networks, and measures the tables of what a branch costs.

Arithmetic and indexes are checked at run time, and so are the ranges of the numbers that you pass in. The proofs are about the calls that pass those checks.
