# Bicycles at the Junction

This library shows whether a busy crossing needs a wider waiting area for bikes. It simulates cyclists who have no fixed lanes, so they ride abreast, overtake, turn, give way and bunch at red lights.

You call it from Rust, and give it the outlines of your paths, their signal times and priorities, and a mix of ordinary, electric and cargo bikes. It tells you where every rider is, which green lights they miss, and when their queue blocks another path. Your own viewer does the drawing.

## Compare waiting areas
This program sends the same rush hour through waiting areas of three widths. Places are in meters, with x to the east and y to the north. Times are in tenths of a second, and a mix is in riders an hour. Each path is one-way, and its outline is a list of sections, which are lines across it. Where two paths cross, the one with the lower priority gives way, and equals give way to the right.

```rust
use stet_junction::{CyclePath, Green, Junction, Mix, Point, Section, Signal};

/// A line across a path that runs east.
fn across(x: f64, width: f64) -> Section {
    Section { left: Point { x, y: width / 2.0 }, right: Point { x, y: -width / 2.0 } }
}

fn main() -> Result<(), Box<dyn std::error::Error>> {
    for width in [2.0, 3.0, 4.0] {
        // The waiting area runs from x = 2.5 to the stop line at x = 9, which is section 3.
        let rows = [(-80.0, 2.0), (2.0, 2.0), (2.5, width), (9.0, width), (25.0, 2.0)];
        let greens = vec![Green { start: 450, duration: 150 }];
        let road = CyclePath {
            outline: rows.map(|(x, width)| across(x, width)).into(),
            signals: vec![Signal { stop_line: 3, cycle: 600, greens }],
            priority: 0,
            mix: Mix { ordinary: 520.0, electric: 240.0, cargo: 40.0, in_pairs: 0.2 },
        };

        // A track runs north across the road, just before the waiting area, and has priority.
        let line = |y| Section { left: Point { x: 0.0, y }, right: Point { x: 2.0, y } };
        let track = CyclePath {
            outline: vec![line(-60.0), line(60.0)],
            signals: vec![],
            priority: 1,
            mix: Mix { ordinary: 200.0, ..Mix::default() },
        };

        // The same seed brings the same riders to each layout. This runs for an hour.
        let mut junction = Junction::new(&[road, track], 1)?;
        junction.advance(36_000)?;
        let missed = junction.path_totals()?[0].missed_greens;
        let blocked = junction.crossing_totals()?[0].blocked_time / 10;
        println!("{width} m: {missed} missed greens, crossing blocked for {blocked} s");
    }
    Ok(())
}
```

It's in hosts/rust/src/bin/compare.rs. From the top of this project, build the library and then run the program:

    stet build --lib rust junction.stet -o dist/rust
    cargo run --quiet --manifest-path hosts/rust/Cargo.toml --bin compare

It prints:

    2 m: 294 missed greens, crossing blocked for 1443 s
    3 m: 111 missed greens, crossing blocked for 542 s
    4 m: 82 missed greens, crossing blocked for 274 s

A missed green is one rider who was waiting for a light, and was still short of its line when the green ended. A crossing is blocked while riders of one path stand across the other. Before you quote a result, try several seeds, and read "What can mislead you" below. NOTES.md lists what the model assumes.

To use the library in your own program, add `stet_junction = { path = "dist/rust" }` to its dependencies, with the path that leads there from your Cargo.toml.

### See a picture
The caller in hosts/rust compares five widths beside a two-way track. If you give it a width and a time in seconds, it draws that moment instead:

    cargo run --quiet --manifest-path hosts/rust/Cargo.toml
    cargo run --quiet --manifest-path hosts/rust/Cargo.toml -- 2 284 > dist/junction.svg

Put `turn` first, as in `-- turn` or `-- turn 2 284`, for a junction where riders also turn into the waiting area.

## The calls
| Call | What it does |
|-|-|
| `Junction::new` | It checks the paths, and finds where they cross. |
| `Junction::with_links` | It does the same for paths that branch and join. |
| `advance` | It simulates some time, and returns a frame with positions, lights, missed greens and blockages. An animation would advance by 1. |
| `path_totals`, `crossing_totals` | They sum up the run so far. A missed green counts for the path that has the light. |
| `add_rider`, `add_companions` | They add riders of your own, such as those from a count, and leave their route to the shares. |
| `add_rider_via`, `add_companions_via` | They add riders who take just the branches that you name. |
| `set_signal_times` | It gives one light a new cycle and new greens, which apply at once and until you give others. Cycles count from time 0, and a light with no greens stays red. |
| `bike_size` | It gives a bike's length and width, for drawing. |

A call that's refused returns a `Problem`, which names the path at fault.

A branch begins at a section of another path, and a joining path ends at one. So a turn is a path that has both a `Branch`, with the share of riders who take it, and a `Join`. `with_turn` in hosts/rust/src/scene.rs builds one. Links may never lead a rider back to a section that they've passed, so **a roundabout, or a crossroads with all four left turns, is refused as a loop.**

An hour of the example takes a few seconds. An hour with some 500 riders in jams takes about half a minute on eight paths, and several minutes on one very wide path. Each different route that riders have taken adds work, so a chain of many forks runs slowly.

## What's proved
The compiler proves the rules below for every call that returns. Arithmetic, indexes and the ranges of the numbers that you pass in are checked at run time. The library straightens each route, and the proofs are about riders on that straightened route. Here "riding" means going at walking pace, which is 1.2 m/s, or faster.

- **Overtaking.** A rider only begins a pass if the gap fits their bike for all of it, and stays clear until they can be past, as long as everyone else keeps their speed and line. They then steer only toward that gap, and the pass ends when its time is up, if not before. Without a pass, a rider who's beside a riding stranger and a little behind goes no faster than the stranger was going, or else brakes hard. A frame's `is_overtaking` is true of exactly those who hold a pass.
- **Companions.** They only ride side by side where the path is at least 40 cm wider than both bikes together, which is checked on each move. They choose single file exactly where the path in sight is narrower than that, and the one behind is then given a lower speed than a companion who's riding beside them.
- **Waiting.** A rider begins waiting exactly when they drop below walking pace within 15 m of their next stop line, or within 5 m behind someone on their route who is waiting for it. They wait until their front wheel is over the line. That holds however far back the queue goes, even off the start of the outline.
- **Missed greens.** When a green runs out or is cut short by new times, each rider who is waiting for it is counted once, and nobody is counted otherwise. If new times carry that green on, they aren't counted for it again. Each count is in exactly one frame, and in the total of the path that has the light.
- **Red lights.** No front wheel goes over a stop line while its light is red, which is checked on each move. The line is at the section that you named.
- **Collisions.** No move puts a bike off the path, or onto another bike on its route's ground. Riders of two routes that have to take turns at a crossing are never on it together. Each move is checked as it's made, and is cut short if need be.
- **Blockages.** One begins exactly when a rider stands still on a crossing, and lasts while anyone of that path on it is below walking pace. Each step in which either path blocks a crossing counts once in its blocked time.
- **Nobody vanishes.** Each rider who has arrived belongs to exactly one route, and is outside it, on it, or has ridden off its end. The totals add up to all of them, and a frame has one position for each who is on their route.
- **New times.** A frame shows each light by its latest times, and every route that has the light goes by them. Giving them changes nothing else. They're refused exactly when there's no such light.
- **Refusals.** A refused call to add riders or to give new times changes nothing.

## What's only tested
**Nothing proves that riders keep moving, or how many get through a green.** So what a wider waiting area gains or costs is only tested, by comparing drawn layouts with and without one. These things are only tested too:

- The proofs rely on going between your plan and the straightened route. That means joining up paths, measuring their width, finding crossings that are long enough to keep bikes apart, and working out where to draw each bike.
- They also rely on each rule being given the right facts, which are the time, the route's lights and where the riders of other routes are.
- Riders do overtake and reach their gap, and nobody gets ahead without a pass.
- Companions are paired as they arrive, really drop into single file, and come together again.
- Riders arrive as the mix says, take the route that you named or that the shares drew, and count toward the right paths' totals.
- Stopping riders pack into gaps, and those who are queuing behind riders of other routes are waiting too.
- The right riders take turns at each crossing, in the order of their priorities.
- Those who stand on a crossing are found, and their blockages reach the frames and the totals.
- The right calls are refused, with the right reasons.
- On your plan, bikes overlap by no more than 10 cm. That holds where a path is straight, or bends with an inside edge of at least 1.5 m radius in pieces of at most 15 degrees, and also where paths part or join. It isn't promised for sharper corners, for a path or a route that crosses itself, or for a cargo bike on a tight bend of a path that's narrower than 1.2 m.

Besides examples, the tests send crowds through hundreds of random junctions, and judge them only by what a viewer would see.

## What can mislead you
Below, a bay is a part of a path that's wider than its way in or out, such as a waiting area. A sliver is up to 10 cm of width that a route loses farther on, which riders leave unused.

- **Even a small bay can add missed greens,** since its riders have to merge again. In ten runs of half an hour with 1,400 riders an hour, a 2 m road has 7,828 missed greens, and 11,793 if it's 2.3 m wide at its stop line.
- **A bay that ends abruptly costs a path some of its flow.** A 6 m bay that's back to 2 m half a meter after the line costs about 3%, and other layouts cost up to a fifth, most of all where the path only just fits its files of riders. That's an assumption, since riders were made to merge briskly enough to stay within the fifth. A bay that's gone within an eighth of a tight turn has cost up to two fifths.
- **A branch costs flow.** If half of the riders turn off just after the line, a 2 m path gets 202 through ten greens instead of 211, and a 4 m path gets 314 instead of 482.
- **A bay before a fork adds little.** On a 2 m path it gains at most about 5%, and a 6 m bay can have half as many missed greens again. On a narrower path, or far before the turn, it can cost up to a fifth. It gains about a fifth where everyone turns, but partly because only its riders follow closely as they merge, so don't quote that as a measurement.
- **One narrow section counts for all the road before it,** if it's only a sliver narrower. That matters where it changes which bikes fit abreast. In ten runs of ten greens, a 2.25 m road gets 2,828 riders through, and 2,445 if its far end is 2.15 m.
- **An earlier light hides the next one's missed greens, even if it's always green.** Riders only wait for their next stop line. A 2 m road with 441 missed greens in half an hour has 7 if there's another light 8 m before, which never turns red. Just as many riders finish. So leave out a light that holds nobody up.
- **Paths that overlap by over 4 cm cross,** even if they run side by side. A two-way track whose halves overlap by 5 cm becomes one long crossing, which only one direction uses at a time. On 120 m with 600 riders an hour each way, one half then gets a quarter as many through, and no blockage is reported. Look in `crossing_totals` for crossings that you didn't mean.
- **A side path that ends near another has a crossing with it,** since bikes cover the ground beyond the end of an outline as they come on and ride off.
- **A track gets few turns across several endless queues,** since they all have to be out of the way at once. Across three roads that lie side by side, its turns can be over three minutes apart.
- **A queue that runs off the start of its outline blocks nothing,** and has no positions there, so draw the approaches long enough.

## Known faults
Each of these breaks a rule in NOTES.md. Here times are in seconds, and the seed is 1 unless another is given. A mix of n is n riders an hour, of whom 65% are ordinary, 30% electric and 5% cargo, with 0.2 in pairs.

Three of them name seeds for `run_crowd`, which draws a network and a crowd, and panics at the first rule that they break. Once you've built the library, run it with:

    cargo run --quiet --manifest-path hosts/rust/Cargo.toml --example run_crowd -- 2515

- **Some networks lock for good,** about one drawn network in 700. Try `run_crowd` with 2515, 2631 or 3617. The sign is that nobody finishes any more. A locked queue also shuts any path that it stands across.
- **Two bikes can overlap by over 10 cm on a drawn network.** It's 11.9 cm in `run_crowd` with 2176 at time 155, 10.5 cm with 2608 at time 71.7, and 10.8 cm with 3426 at time 29.
- **A cargo bike can be wrongly refused** on a winding route that's drawn at least 1.2 m wide. `run_crowd` with 2338 or 3689 stops with `TooNarrow`.
- **A bay with only electric bikes can cost a third of them.** Take a 3.5 m path from x = -45 to 50, which is 4.5 m wide from x = -12 to 0, and 3.5 m at x = -12.5 and 8. Its light at x = 0 is green from 45 to 51 in a cycle of 51. Of 4,000 electric bikes an hour with no pairs, 136 finish in 540 s, against 196 with no bay.
- **A bay that's only 3 m long can cost over a quarter, if its way out is a meter or more to one side.** Take sections, as (x, right edge's y, left edge's y), of (-35, -1, 1), (-3.5, -1, 1), (-3, -2, 2), (0, -2, 2), (1.5, 0, 2) and (50, 0, 2). The light at x = 0 is green from 45 to 60 in a cycle of 60. With a mix of 3,000, 127 finish in 630 s, against 168 with no bay.
- **Rounding a plan can change the flow at a bend.** Take a 3 m road from x = -60 to a light at x = 0, which is green from 45 to 60 in a cycle of 60. There it turns a quarter right in six equal pieces, with an inside edge of 3 m radius, and runs on to y = -40. With a mix of 3,750, 685 riders finish in 630 s, summed over seeds 1 to 4. It's still 685 if the plan is turned 37° left about the origin, but 737, or about 8% more, if it's then rounded to 1 cm.
- **A road whose edges zigzag together does worse than its narrowest width,** since no straight strip of it is that wide. Take a 2.25 m road from x = -60 to 30, with a light at x = 0 that's green from 45 to 60 in a cycle of 60. Move a section every meter sideways by up to 5 cm at random. With a mix of 2,800, about 5% fewer finish, and fewer than on a 2.2 m road. Edges that stray separately can cost 3 or 4% too, if they do so by 5 cm every 25 cm, or along the road as well as across it.
- **Before two close lights, a rider can stand for 26 minutes** while those behind go by. Take a path with its right edge on y = 0, which is 3 m wide at x = -30 and 0, and 2.5 m at x = 0.5, 3 and 30. In a cycle of 40, its light at x = 0 is green from 0 to 10, and the one at x = 3 from 20 to 30. Run a mix of 800 for an hour with seed 3, and watch rider 263.

## Working on the library
junction.stet has the public calls. To see how riders behave, start with src/riding.stet, and to see how an outline becomes their lines, start with src/course.stet and src/lining.stet.

tests/ has a file of examples for each rule. The crowds and the comparisons are in hosts/rust/tests, and what they share is in hosts/rust/support. A change has to pass `stet prove --thorough` and `stet test --thorough --scripts`. slow/hosts.sh runs longer searches, and takes about half an hour.
