//! Paths that a cargo bike sticks out of as they bend, and others that lie right beside them.

use crate::{check_overlaps, MOST_OVERLAP};
use stet_junction::*;

/// A path that runs east for 30 m, turns a quarter left about the origin, and runs north for 30 m.
fn bend(inside: f64, outside: f64) -> Vec<Section> {
    let section = |piece: i32, beyond: f64| {
        let (sin, cos) = f64::from(15 * piece).to_radians().sin_cos();
        let edge =
            |radius: f64| Point { x: radius * sin + beyond * cos, y: beyond * sin - radius * cos };
        Section { left: edge(inside), right: edge(outside) }
    };
    let turn = (0..=6).map(|piece| section(piece, 0.0));
    [section(0, -30.0)].into_iter().chain(turn).chain([section(6, 30.0)]).collect()
}

/// Sends cargo bikes round two 1.2 m bends that overlap by so much. Returns how many crossings
/// there are.
fn ride_side_by_side(overlap: f64) -> usize {
    let path = |inside: f64, cargo| CyclePath {
        mix: Mix { ordinary: 0.0, electric: 0.0, cargo, in_pairs: 0.0 },
        ..CyclePath::with_defaults(bend(inside, inside + 1.2))
    };
    let mut junction = Junction::new(&[path(1.5, 900.0), path(2.7 - overlap, 1200.0)], 1).unwrap();
    for _ in 0..6000 {
        check_overlaps(&junction.advance(1).unwrap(), MOST_OVERLAP, MOST_OVERLAP);
    }
    junction.crossing_totals().unwrap().len()
}

#[test]
fn cargo_bikes_go_round_two_tight_bends_side_by_side_with_no_crossing() {
    assert_eq!([0.0, 0.02].map(ride_side_by_side), [0, 0]);
}

#[test]
fn they_stay_apart_if_the_bends_overlap_by_as_much_as_is_ignored_elsewhere() {
    ride_side_by_side(0.039);
}
