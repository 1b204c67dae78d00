# Bicycles at the Junction

A library, for a viewer written in Rust, that simulates cyclists at a junction without fixed lanes. You give it path outlines, the links between them, signal times, priorities and a mix of bikes. Its riders ride abreast, overtake, turn, give way and bunch at red lights, and it returns their positions, the greens that they miss and the crossings that their queues block.

## Try it
Build the crate, and run the small caller in hosts/rust:

    stet build --lib rust junction.stet -o dist/rust
    cargo run --quiet --manifest-path hosts/rust/Cargo.toml

It sends the same rush hour through waiting areas of five widths, each between a two-way track and a red light:

    width  riders  missed greens  track blocked
    2.0 m     804           3252         2176 s
    3.0 m     804            267          938 s
    4.0 m     804            115          281 s
    5.0 m     804             37           46 s
    6.0 m     804             37           45 s

Given a width and a time in seconds, it draws that moment:

    cargo run --quiet --manifest-path hosts/rust/Cargo.toml -- 2 284 > dist/junction.svg

Put `turn` first, as in `-- turn` or `-- turn 2 284`, for a junction with a turn. Its waiting area is 3 m farther from the track, and half of those who ride north turn right into it:

    width  riders  missed greens  track blocked
    2.0 m     889           2139         2200 s
    3.0 m     889            383          936 s
    4.0 m     889            128          317 s
    5.0 m     889             73          107 s
    6.0 m     889             65           42 s

## Call it
Add `stet_junction = { path = "dist/rust" }` to your dependencies. Places are in meters, with x to the east and y to the north. Times are in tenths of a second.

```rust
use stet_junction::{CyclePath, Green, Junction, Mix, Point, Section, Signal};

fn main() -> Result<(), Box<dyn std::error::Error>> {
    // An outline is a list of lines across a one-way path. The second is the stop line here.
    let section = |x| Section { left: Point { x, y: 2.0 }, right: Point { x, y: 0.0 } };
    let greens = vec![Green { start: 450, duration: 100 }];
    let path = CyclePath {
        outline: vec![section(0.0), section(60.0), section(90.0)],
        signals: vec![Signal { stop_line: 1, cycle: 600, greens }],
        priority: 0,
        mix: Mix { ordinary: 700.0, electric: 300.0, cargo: 50.0, in_pairs: 0.2 },
    };

    let mut junction = Junction::new(&[path], 1)?;
    for _ in 0..5 {
        let frame = junction.advance(600)?; // An animation would advance by 1.
        println!("{} riders, {} missed a green", frame.positions.len(), frame.missed_greens.len());
    }
    Ok(())
}
```

| Call | What it does |
|-|-|
| `Junction::new` | Checks the paths, and finds where they cross. A seed brings the same riders to any layout. |
| `Junction::with_links` | Does the same for paths that branch and join. |
| `advance` | Simulates some time, and returns positions, lights, missed greens and blockages. |
| `add_rider`, `add_companions` | Add riders of your own, such as those from a count. The shares give them a route. |
| `add_rider_via`, `add_companions_via` | Do the same, and name the branches that they take, if any. |
| `set_signal_times` | Gives one light a new cycle and new greens, between advances. |
| `path_totals`, `crossing_totals` | Sum up the run so far, including how many turned onto and off each path. |
| `bike_size` | Gives a bike's length and width, for drawing. |

junction.stet has these calls, and src/riding.stet is the place to start on how riders behave. Read NOTES.md before you quote a result, since it lists what the model assumes.

An hour of the demo takes a few seconds. An hour of eight jammed paths, with some 500 riders on them, takes about half a minute. With as many jammed on one very wide path, it takes several minutes.

## New times for a light
Between advances, name a path and one of its lights, and give that light a new cycle and new greens. Here light 0 of path 0 gets 25 s of green a minute after the first ten minutes, to see whether that clears its queue:

```rust
let before = junction.advance(6000)?.missed_greens.len();
junction.set_signal_times(0, 0, 600, &[Green { start: 300, duration: 250 }])?;
let after = junction.advance(6000)?.missed_greens.len();
```

The times apply at once, and until you give others. Their cycles count from time 0, so lights with the same cycle stay in step. With no greens, the light stays red. The stop line, the other lights, the riders and the totals carry on. A path or a light that doesn't exist is refused, as `Problem::NoSuchPath` or `Problem::NoSuchSignal`.

If the new times cut a green short, those who are waiting have missed it. They're reported with the time of the change, by the next `advance` that simulates any time. NOTES.md says what happens if you give times just as a green begins or ends.

## Branches and joins
A branch begins at a section of another path, and a joining path ends at one. Here path 2 is a turn, which takes half of those who reach section 1 of path 1 to section 1 of path 0:

```rust
let branch = Branch { path: 2, off: 1, section: 1, share: 0.5 };
let join = Join { path: 2, onto: 0, section: 1 };
let mut junction = Junction::with_links(&paths, &[branch], &[join], 1)?;
junction.add_rider_via(1, &[2], Bike::Ordinary, 5.0)?;
```

A stop line on a shared section holds everyone who rides over it, and only one path may have a light there. For a light that holds just those who turn, use a later section of the branch.

Links can't lead a rider back to a section that they've passed. So a roundabout, or a crossroads with all four left turns, is refused as a loop.

A refusal is a `Problem` that names the path at fault. A position's `path` is the one that the rider's front wheel is on.

**A branch costs flow.** Riders wait on the side that their way leaves from, and the two ways go through the fork side by side. But they stand farther apart for the turn, and anyone on the wrong side has to follow the others. These many get through ten greens of 15 s from an endless queue, with a quarter turn to the right 2 m after the stop line:

| Width | Nobody turns | A tenth turn | Half turn |
|-|-|-|-|
| 2 m | 211 | 200 | 202 |
| 4 m | 482 | 416 | 314 |

So an even split costs a 2 m path about a twentieth, and a 4 m path about a third. The wider path still gets more through.

**A bay before the fork adds little to that.** These many get through ten such greens on a 2 m path, with a bay 6.5 m long and a quarter turn to the right from the stop line. The turn has an inside edge of 3 m radius, and narrows to 2 m as it goes:

| Who turns | No bay | 3 m | 4 m | 6 m |
|-|-|-|-|-|
| A fifth | 207 | 208 | 209 | 205 |
| Half | 197 | 206 | 202 | 199 |
| Everyone, on one path with no links | 161 | 196 | 196 | 191 |

It only gains where everyone turns. Some of that is because only its riders follow closely as they merge, so don't quote it as a measurement. A bay on a narrower path, or far before the turn, can still cost up to a fifth. A 6 m bay can also have up to half as many missed greens again as no bay, since later riders get out ahead of those at its sides.

Each different route that riders have taken adds work to every step, so a chain of many forks runs slowly.

## Bays, ends and bends
- **A surveyed road rides like one of its narrowest width,** if its edges stray by up to 5 cm. Riders leave unused any sliver of up to 10 cm that their route loses farther on, or 20 cm where the width keeps going up and down.
- **A bay that ends abruptly** costs a path some of the riders that it gets through from a long queue, since they have to merge. A 6 m bay that's back to 2 m half a meter after the line costs about 3%. Other layouts cost up to a fifth, most of all where the path only just fits its files of riders. This is an assumption, and not a measurement of real riders: they were made to merge briskly enough to stay within that fifth. A bay that's gone within an eighth of a turn, with an inside radius of up to 3 m, may cost more, and up to two fifths has been seen.
- **A bay whose way out is to one side of its way in** is compared with a plain path between the same two. Riders cut across to the way out as the bay narrows, so their bikes are drawn aslant there.
- **A path reaches 2.6 m beyond each end of its outline,** since bikes cover that ground as they come on and ride off. So a side path that ends at or near another has a crossing with it. An end that's linked to another path reaches no farther than its section.
- **Bikes overlap by no more than 10 cm** where a path is straight, or bends with an inside edge of 1.5 m radius or more, drawn in pieces of at most 15 degrees. That includes where paths part or join. Sharper corners, and a path or a route that crosses itself, are accepted with no such promise. Nor does it cover a cargo bike that sticks out of a tight bend, on a path narrower than 1.2 m, into a path alongside (see NOTES.md).

## What can mislead you
- **Even a small bay can add missed greens,** since its riders have to merge again. In ten runs of half an hour with 1,400 riders an hour, a 2 m road has 7,828 missed greens, and 11,793 if it's 2.3 m wide at its stop line.
- **One narrow section counts for all the road before it,** if it's only a sliver narrower. That matters where it changes which bikes fit abreast. In ten runs of ten greens, a 2.25 m road gets 2,828 riders through, and 2,445 if its far end is 2.15 m.
- **An earlier light hides the next one's missed greens, even if it's always green.** Riders only wait for their next stop line. A 2 m road with 441 missed greens in half an hour has 7 if there's another light 8 m before, which never turns red. Just as many riders finish. So leave out a light that holds nobody up.
- **Paths that overlap by over 4 cm cross,** even if they run side by side. A two-way track whose halves overlap by 5 cm becomes one long crossing, which only one direction uses at a time. On 120 m with 600 riders an hour each way, one half then gets a quarter as many through, and no blockage is reported. Look in `crossing_totals` for crossings that you didn't mean.
- **A track gets few turns across several endless queues,** since they all have to be out of the way at once. Across three roads that lie side by side, its turns can be over three minutes apart.
- **A queue that runs off its outline blocks nothing,** so draw the approaches long enough.

## Known faults
Each breaks a rule that still stands. Places are in meters, times in seconds, and the seed is 1 unless another is given. A mix of n is n riders an hour, of whom 65% are ordinary, 30% electric and 5% cargo, with 0.2 in pairs. `run_crowd` draws a network and a crowd from a seed, and stops at the first rule that they break:

    cargo run --quiet --manifest-path hosts/rust/Cargo.toml --example run_crowd -- 2515

- **Some networks lock for good,** about one drawn network in 700. Try `run_crowd` with 2515, 2631 or 3617. The sign is that nobody finishes any more. A locked queue also shuts any path that it stands across.
- **A bay with only electric bikes can cost a third of them.** Take a 3.5 m path from x = -45 to 50, which is 4.5 m wide from x = -12 to 0, and 3.5 m at x = -12.5 and 8. Its light at x = 0 is green from 45 to 51 in a cycle of 51. Of 4,000 electric bikes an hour with no pairs, 136 finish in 540 s, against 196 with no bay.
- **A bay that's only 3 m long can cost over a quarter, if its way out is a meter or more to one side.** Take sections, as (x, right edge's y, left edge's y), of (-35, -1, 1), (-3.5, -1, 1), (-3, -2, 2), (0, -2, 2), (1.5, 0, 2) and (50, 0, 2). The light at x = 0 is green from 45 to 60 in a cycle of 60. With a mix of 3,000, 127 finish in 630 s, against 168 with no bay.
- **Two bikes can overlap by over 10 cm on a drawn network.** It's 11.9 cm in `run_crowd(2176)` at time 155, 10.5 cm with 2608 at time 71.7, and 10.8 cm with 3426 at time 29.
- **A road whose edges zigzag together does worse than its narrowest width,** since no straight strip of it is that wide. Take a 2.25 m road from x = -60 to 30, with a light at x = 0 that's green from 45 to 60 in a cycle of 60. Move a section every meter sideways by up to 5 cm at random. With a mix of 2,800, about 5% fewer finish, and fewer than on a 2.2 m road. Edges that stray separately can cost 3 or 4% too, if they do so by 5 cm every 25 cm, or along the road as well as across it.
- **Before two close lights, a rider can stand for 26 minutes** while those behind go by. Take a path with its right edge on y = 0, which is 3 m wide at x = -30 and 0, and 2.5 m at x = 0.5, 3 and 30. In a cycle of 40, its light at x = 0 is green from 0 to 10, and the one at x = 3 from 20 to 30. Run a mix of 800 for an hour with seed 3, and watch rider 263.
- **A cargo bike can be wrongly refused** on a winding route that's drawn at least 1.2 m wide. `run_crowd` with 2338 or 3689 stops with `TooNarrow`.

## What's proved
The library straightens each route, which without links is one path, and the proofs are about riders on that straightened route. Here "riding" is going at walking pace (1.2 m/s) or more.

Two jobs that these rules share are only tested:
- **Going between your plan and the straightened route.** That's joining up its paths, measuring its width, leaving out its slivers, finding the crossings and working out where to draw each bike.
- **Giving each rule the right facts at every step.** Those are the time, the route's lights, and where riders of other routes are on its ground.

The rules:
- **Overtaking.** A rider only begins a pass if the gap is paved for all of it, and stays clear until they can be past, as long as everyone else keeps their speed and line. They then steer only toward that gap, and the pass ends when its time is up, if not before. A rider who is beside a riding stranger and a little behind, with no pass that covers them, goes no faster than the stranger was going or else brakes hard. A frame's `is_overtaking` is true of exactly those who hold a pass. It's only tested that nobody gets ahead without one, and that riders do overtake and reach their gap.
- **Companions.** They only ride side by side where the path is at least 40 cm wider than both bikes together. Each move is checked as it's made, and held to a walk if need be. They choose single file exactly where the path in sight is narrower than that, and the one behind is then given a lower speed than a companion who's riding beside them. It's only tested that they act on this and drop into file, that they're paired as they arrive, and that they come together again.
- **Who is waiting.** A rider begins waiting exactly when they drop below walking pace within 15 m of their next stop line, or within 5 m behind someone on their route who is waiting for it. They wait until their front wheel is over the line. That holds however far back the queue goes, and off the start of the outline too. Who else waits, behind riders of other routes, is only tested.
- **Missed greens.** When a green runs out or is cut short by new times, each rider who is waiting for it is counted once. Nobody else is counted, and nobody at any other time. If new times carry a green on from the moment that it ran out, those who were just counted stay counted, and aren't counted for it again. Each count is in exactly one frame, and in the total of the path that has the light.
- **Collisions.** No move puts a bike off the path, or onto another bike of its route or on its ground. Riders of two routes that have to take turns at a crossing are never on it together. Each move is checked as it's made, and cut short if need be. It's only tested who has to take turns, that a crossing is long enough to keep bikes apart on your plan, and that they overlap by at most 10 cm on bends, forks and joins.
- **Red lights.** No front wheel goes over a stop line while its light is red. This too is checked on each move. The line is the section that you named, and it's where missed greens are judged as well.
- **Nobody vanishes.** Each rider who has arrived belongs to exactly one route, and is outside it, on it, or has ridden off its end. The totals add up to all of them, and a frame has one position for each who is on their route. It's only tested that this is the route that you named or that the shares drew, which path they're counted for, and how many turned.
- **Blockages.** One begins exactly when a rider stands still on a crossing, and lasts while anyone of that path on it is below walking pace. A crossing's blocked time grows by one for each step in which either path blocks it, or both. Finding who is on each crossing, and passing the blockages and that time on to the frames and totals, are only tested.
- **New times.** A frame shows each light by its latest times, and every route that has the light goes by them, including one that nobody had taken yet. Giving them changes nothing else: not the stop line, another light, a rider, who is waiting or a total. They're refused exactly when there's no such light, and then nothing changes. What the refusal says is only tested.
- **Refusals.** A refused call to add a rider or companions changes nothing. Which calls are refused is only tested.

**Nothing proves that riders keep moving,** or how many get through a green. The known faults above have layouts where they lock each other in for good.

## What's only tested
Packing, priorities and arrivals have examples. What a bay costs is compared with the plain path on drawn layouts, over ten greens each, straight, with its way out to one side, and with a branch or a bend. Where riders wait, and which of them may leave a fork side by side, are only tested too. Crowds are also sent from Rust through 650 random junctions, whose paths are straight, wind, turn corners and cross at any angle, begin or end at each other, bend down to the limit, or touch a bend that cargo bikes stick out of. On all of them, everyone has to get through, bikes of different paths mustn't overlap by 4 cm where both are over their outlines, and anyone who stands on another path has to show up in the blockages and their totals. On the last three kinds, whole bikes are compared in every frame, on their outlines or off them. On the straight ones, red lights, missed greens, single file, overtaking and the cause of each blockage are judged too, from the frames alone.

Other crowds go through some 55 drawn networks of branches and joins, with lights anywhere, 20 drawn bays that they turn out of, and 20 roads whose edges stray, where no bike may be over an edge. Judged from the frames alone, everyone has to ride exactly their own route to its end without a jump, keep within the limits on overlaps, and show up in the blockages and totals. Nobody may miss a green twice, or at a line that's off their route. The same is asked on 20 more networks, whose lights keep being given new times without warning. Mixes are run through a fork and a join, to check the shares and that neither side of a join is starved. Nobody who stands in any of these crowds may shake.

Drawings are compared too. A road has to get about as many riders through if it's rounded to centimeters, narrowed by a few, or cut into linked paths on a crossing or in a bay. One whose edges stray has to keep up with its narrowest width. A wider fork has to keep up with a narrower one, and a track has to get turns across two or three endless queues. slow/hosts.sh takes about half an hour. It tries more bays, bends, drawings and networks, compares missed greens at seven widths, and measures the tables of what a branch costs.

Arithmetic and indexes are checked at run time, and so are the ranges of the numbers that you pass in. The proofs are about the calls that pass those checks.
