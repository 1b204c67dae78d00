use stet_junction::{CyclePath, Green, Junction, Mix, Point, Section, Signal};

/// A line across a path that runs east.
fn across(x: f64, width: f64) -> Section {
    Section { left: Point { x, y: width / 2.0 }, right: Point { x, y: -width / 2.0 } }
}

fn main() -> Result<(), Box<dyn std::error::Error>> {
    for width in [2.0, 3.0, 4.0] {
        // The waiting area runs from x = 2.5 to the stop line at x = 9, which is section 3.
        let rows = [(-80.0, 2.0), (2.0, 2.0), (2.5, width), (9.0, width), (25.0, 2.0)];
        let greens = vec![Green { start: 450, duration: 150 }];
        let road = CyclePath {
            outline: rows.map(|(x, width)| across(x, width)).into(),
            signals: vec![Signal { stop_line: 3, cycle: 600, greens }],
            priority: 0,
            mix: Mix { ordinary: 520.0, electric: 240.0, cargo: 40.0, in_pairs: 0.2 },
        };

        // A track runs north across the road, just before the waiting area, and has priority.
        let line = |y| Section { left: Point { x: 0.0, y }, right: Point { x: 2.0, y } };
        let track = CyclePath {
            outline: vec![line(-60.0), line(60.0)],
            signals: vec![],
            priority: 1,
            mix: Mix { ordinary: 200.0, ..Mix::default() },
        };

        // The same seed brings the same riders to each layout. This runs for an hour.
        let mut junction = Junction::new(&[road, track], 1)?;
        junction.advance(36_000)?;
        let missed = junction.path_totals()?[0].missed_greens;
        let blocked = junction.crossing_totals()?[0].blocked_time / 10;
        println!("{width} m: {missed} missed greens, crossing blocked for {blocked} s");
    }
    Ok(())
}
