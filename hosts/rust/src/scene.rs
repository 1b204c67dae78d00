//! The crossing that's being studied. Riders come from the west, cross a two-way track, and have 7 m
//! in which to wait for the light at a main road.

use stet_junction::{Branch, CyclePath, Green, Join, Mix, Point, Section, Signal};

const PATH_WIDTH: f64 = 2.0;

fn section(left: (f64, f64), right: (f64, f64)) -> Section {
    Section { left: Point { x: left.0, y: left.1 }, right: Point { x: right.0, y: right.1 } }
}

fn commuters(per_hour: f64) -> Mix {
    Mix {
        ordinary: 0.65 * per_hour,
        electric: 0.3 * per_hour,
        cargo: 0.05 * per_hour,
        in_pairs: 0.2,
    }
}

fn track(outline: [Section; 2]) -> CyclePath {
    CyclePath { outline: outline.into(), signals: vec![], priority: 1, mix: commuters(200.0) }
}

/// The waiting area narrows again on the way across the road.
pub fn paths(waiting_width: f64) -> Vec<CyclePath> {
    let widths = [
        (-80.0, PATH_WIDTH),
        (2.0, PATH_WIDTH),
        (2.5, waiting_width),
        (9.0, waiting_width),
        (25.0, PATH_WIDTH),
        (60.0, PATH_WIDTH),
    ];
    let eastward = CyclePath {
        outline: widths.map(|(x, width)| section((x, width / 2.0), (x, -width / 2.0))).into(),
        signals: vec![Signal {
            stop_line: 3,
            cycle: 600,
            greens: vec![Green { start: 450, duration: 150 }],
        }],
        priority: 0,
        mix: commuters(800.0),
    };
    let northward = track([section((0.0, -60.0), (2.0, -60.0)), section((0.0, 60.0), (2.0, 60.0))]);
    let southward =
        track([section((0.0, 60.0), (-2.0, 60.0)), section((0.0, -60.0), (-2.0, -60.0))]);
    vec![eastward, northward, southward]
}

/// Paths, and the links between them.
pub struct Scene {
    pub paths: Vec<CyclePath>,
    pub branches: Vec<Branch>,
    pub joins: Vec<Join>,
}

pub fn is_track(path: usize) -> bool {
    path == 1 || path == 2
}

pub fn straight_on(waiting_width: f64) -> Scene {
    Scene { paths: paths(waiting_width), branches: vec![], joins: vec![] }
}

/// The waiting area is 3 m farther east, and half of those who ride north turn right into it.
pub fn with_turn(waiting_width: f64) -> Scene {
    let mut paths = paths(waiting_width);
    for section in &mut paths[0].outline[1..] {
        section.left.x += 3.0;
        section.right.x += 3.0;
    }
    paths[1].outline.insert(1, section((0.0, -4.0), (2.0, -4.0)));

    let turn = (0..=6).map(|piece| {
        let (sin, cos) = f64::from(15 * piece).to_radians().sin_cos();
        let edge = |radius: f64| (5.0 - radius * cos, radius * sin - 4.0);
        section(edge(5.0), edge(3.0))
    });
    paths.push(CyclePath::with_defaults(turn.collect()));
    Scene {
        paths,
        branches: vec![Branch { path: 3, off: 1, section: 1, share: 0.5 }],
        joins: vec![Join { path: 3, onto: 0, section: 1 }],
    }
}
