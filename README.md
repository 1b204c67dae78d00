# Bicycles at the Junction

A library, for a viewer written in Rust, that simulates cyclists at a junction without fixed lanes. You give it path outlines, signal times, priorities and a mix of bikes. Its riders ride abreast, overtake, give way and bunch at red lights, and it returns their positions, the greens that they miss and the crossings that their queues block.

## Try it
Build the crate, and run the small caller in hosts/rust:

    stet build --lib rust junction.stet -o dist/rust
    cargo run --quiet --manifest-path hosts/rust/Cargo.toml

It sends the same rush hour through waiting areas of five widths, each between a two-way track and a red light:

    width  riders  missed greens  track blocked
    2.0 m     804           3252         1916 s
    3.0 m     804            390          951 s
    4.0 m     804             91          234 s
    5.0 m     804             36           23 s
    6.0 m     804             36           10 s

Given a width and a time in seconds, it draws that moment:

    cargo run --quiet --manifest-path hosts/rust/Cargo.toml -- 2 284 > dist/junction.svg

## Call it
Add `stet_junction = { path = "dist/rust" }` to your dependencies. Places are in meters, with x to the east and y to the north. Times are in tenths of a second.

```rust
use stet_junction::{CyclePath, Green, Junction, Mix, Point, Section, Signal};

fn main() -> Result<(), Box<dyn std::error::Error>> {
    // An outline is a list of lines across a one-way path. The second is the stop line here.
    let section = |x| Section { left: Point { x, y: 2.0 }, right: Point { x, y: 0.0 } };
    let greens = vec![Green { start: 450, duration: 100 }];
    let path = CyclePath {
        outline: vec![section(0.0), section(60.0), section(90.0)],
        signals: vec![Signal { stop_line: 1, cycle: 600, greens }],
        priority: 0,
        mix: Mix { ordinary: 700.0, electric: 300.0, cargo: 50.0, in_pairs: 0.2 },
    };

    let mut junction = Junction::new(&[path], 1)?;
    for _ in 0..5 {
        let frame = junction.advance(600)?; // An animation would advance by 1.
        println!("{} riders, {} missed a green", frame.positions.len(), frame.missed_greens.len());
    }
    Ok(())
}
```

| Call | What it does |
|-|-|
| `Junction::new` | Checks the paths, and finds where they cross. A seed brings the same riders to any layout. |
| `advance` | Simulates some time, and returns positions, lights, missed greens and blockages. |
| `add_rider`, `add_companions` | Add riders of your own, such as those from a count. |
| `path_totals`, `crossing_totals` | Sum up the run so far. |
| `bike_size` | Gives a bike's length and width, for drawing. |

junction.stet has these calls, and src/riding.stet is the place to start on how riders behave. Read NOTES.md before you quote a result, since it lists what the model assumes.

An hour of the demo takes a second or two. An hour of eight jammed paths, with some 500 riders on them, takes about half a minute.

## What's proved
These are about single steps, on a path that has been straightened. Straightening it, measuring its width and mapping riders back onto your plan are only tested.
- **Overtaking.** A rider is only given leave to overtake if the gap is paved for the whole pass, and stays clear of everyone who keeps their current speed and line until the rider can be past. That nobody passes without leave, and that riders do overtake, is only tested.
- **Companions.** They choose single file exactly where the path in sight is too narrow for both. If they're then rolling side by side, the one behind aims for a lower speed than the other's. That they're in file in time, and come together again, is only tested.
- **Missed greens.** As a green ends, each rider who is waiting for it is counted once, and nobody is counted at any other time. Anyone who slows to a walk in the last 15 m before their next light is waiting, until they pass it. Who else is waiting, and getting each count to the caller once, are only tested.
- **Collisions and red lights.** No move puts a bike over another on its path, off the path, or past a red light. Each move is checked as it's made, and cut short if need be.
- **Blockages.** One begins exactly when a rider stands on a crossing, and lasts while anyone on it is below walking pace. Finding the crossings is only tested.
- A refused `add_rider` or `add_companions` changes nothing.

## What's only tested
Packing, priorities and arrivals have examples. Crowds are also sent through random junctions from Rust, to see that riders of different paths don't collide and that everyone gets through. Arithmetic and indexes are checked at run time, and so are the ranges of the numbers that you pass in.
