//! The crossing that's being studied. Riders come from the west, cross a two-way track, and have 7 m
//! in which to wait for the light at a main road.

use stet_junction::{CyclePath, Green, Mix, Point, Section, Signal};

const PATH_WIDTH: f64 = 2.0;

fn section(left: (f64, f64), right: (f64, f64)) -> Section {
    Section { left: Point { x: left.0, y: left.1 }, right: Point { x: right.0, y: right.1 } }
}

fn commuters(per_hour: f64) -> Mix {
    Mix {
        ordinary: 0.65 * per_hour,
        electric: 0.3 * per_hour,
        cargo: 0.05 * per_hour,
        in_pairs: 0.2,
    }
}

fn track(outline: [Section; 2]) -> CyclePath {
    CyclePath { outline: outline.into(), signals: vec![], priority: 1, mix: commuters(200.0) }
}

/// The waiting area narrows again on the way across the road.
pub fn paths(waiting_width: f64) -> Vec<CyclePath> {
    let widths = [
        (-80.0, PATH_WIDTH),
        (2.0, PATH_WIDTH),
        (2.5, waiting_width),
        (9.0, waiting_width),
        (25.0, PATH_WIDTH),
        (60.0, PATH_WIDTH),
    ];
    let eastward = CyclePath {
        outline: widths.map(|(x, width)| section((x, width / 2.0), (x, -width / 2.0))).into(),
        signals: vec![Signal {
            stop_line: 3,
            cycle: 600,
            greens: vec![Green { start: 450, duration: 150 }],
        }],
        priority: 0,
        mix: commuters(800.0),
    };
    let northward = track([section((0.0, -60.0), (2.0, -60.0)), section((0.0, 60.0), (2.0, 60.0))]);
    let southward =
        track([section((0.0, 60.0), (-2.0, 60.0)), section((0.0, -60.0), (-2.0, -60.0))]);
    vec![eastward, northward, southward]
}
