//! Paths that a cargo bike sticks out of as they bend, and others that lie right beside them.

use stet_junction::*;
use support::collisions::{check_overlaps, MOST_OVERLAP};
use support::dice::Dice;
use support::plans::{Bend, NOBODY};

/// A path that runs east for 30 m, turns a quarter left about the origin, and runs north for 30 m.
fn bend(radius: f64, width: f64) -> Vec<Section> {
    let center = Point { x: 0.0, y: 0.0 };
    let bend = Bend { center, is_left: true, radius, widths: [width; 2], pieces: 6 };
    [vec![bend.section(0, -30.0)], bend.running_on(30.0)].concat()
}

/// Turns an outline about the origin, and then moves it toward a bearing. Both are in degrees.
fn placed(outline: Vec<Section>, bearing: f64, turn: f64, distance: f64) -> Vec<Section> {
    let ((sin, cos), (dy, dx)) = (turn.to_radians().sin_cos(), bearing.to_radians().sin_cos());
    let point = |Point { x, y }| Point {
        x: x * cos - y * sin + distance * dx,
        y: x * sin + y * cos + distance * dy,
    };
    outline.into_iter().map(|at| Section { left: point(at.left), right: point(at.right) }).collect()
}

/// A bend, and a path that touches it or overlaps it by less than 4 cm. That one bends with it or
/// away from it, runs straight past its outside, or ends at its inside. Either may have a light.
pub fn paths(dice: &mut Dice) -> Vec<CyclePath> {
    let (inside, width) = (dice.pick(&[1.5, 1.5, 2.0, 2.7]), dice.pick(&[1.2, 1.2, 1.2, 1.3]));
    let (outside, overlap) = (inside + width, dice.pick(&[0.0, 0.0, 0.02, 0.039]));
    let to_chord = 7.5_f64.to_radians().cos();
    let straight = |x| Section { left: Point { x, y: 0.6 }, right: Point { x, y: -0.6 } };
    let other = match dice.below(4) {
        0 => bend(outside - overlap, dice.pick(&[1.2, 2.0])),
        1 => placed(bend(inside, width), -45.0, 180.0, 2.0 * outside - overlap),
        2 => {
            let outline = [-20.0, 0.0, 20.0].map(straight).into();
            placed(outline, -37.5, 52.5, outside * to_chord + 0.6 - overlap)
        }
        // The ground that its bikes ride off over ends with both corners at the bend.
        _ => {
            let reach = ((inside * to_chord + overlap).powi(2) - 0.36).sqrt();
            placed([-20.0, -2.6].map(straight).into(), -45.0, -45.0, reach)
        }
    };

    let path = |mut outline: Vec<Section>| {
        if dice.below(2) == 0 {
            outline.reverse();
            outline.iter_mut().for_each(|at| std::mem::swap(&mut at.left, &mut at.right));
        }
        let greens = vec![Green { start: dice.below(300), duration: 150 }];
        let signal = Signal { stop_line: dice.below(outline.len()), cycle: 300, greens };
        CyclePath { signals: vec![signal; dice.below(2)], ..CyclePath::with_defaults(outline) }
    };
    [bend(inside, width), other].map(path).into()
}

/// Sends cargo bikes round two 1.2 m bends that overlap by so much. Returns how many crossings
/// there are.
fn ride_side_by_side(overlap: f64) -> usize {
    let path = |inside: f64, cargo| CyclePath {
        mix: Mix { cargo, ..NOBODY },
        ..CyclePath::with_defaults(bend(inside, 1.2))
    };
    let mut junction = Junction::new(&[path(1.5, 900.0), path(2.7 - overlap, 1200.0)], 1).unwrap();
    for _ in 0..6000 {
        check_overlaps(&junction.advance(1).unwrap(), |_, _| MOST_OVERLAP);
    }
    junction.crossing_totals().unwrap().len()
}

#[test]
fn cargo_bikes_go_round_two_tight_bends_side_by_side_with_no_crossing() {
    assert_eq!([0.0, 0.015].map(ride_side_by_side), [0, 0]);
}

#[test]
fn cargo_bikes_stay_apart_on_tight_bends_that_overlap_by_as_much_as_is_ignored_elsewhere() {
    ride_side_by_side(0.039);
}
