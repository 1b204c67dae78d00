//! Compares a road that's drawn exactly with the same road as a survey might have it.

use crate::{networks::Network, plans::*};
use stet_junction::*;

/// Turns an outline about the origin, and rounds it to some unit.
fn surveyed(outline: &[Section], degrees: f64, unit: f64) -> Vec<Section> {
    let (sin, cos) = degrees.to_radians().sin_cos();
    let round = |meters: f64| (meters / unit).round() * unit;
    let moved = |Point { x, y }| Point { x: round(x * cos - y * sin), y: round(x * sin + y * cos) };
    outline.iter().map(|own| Section { left: moved(own.left), right: moved(own.right) }).collect()
}

/// The widths are those at x = -60, 0 and 30.
fn outline_of(widths: [f64; 3]) -> Vec<Section> {
    [-60.0, 0.0, 30.0].iter().zip(widths).flat_map(|(&x, width)| along_axis(&[x], width)).collect()
}

/// Its light is two thirds of the way through its sections.
fn road(outline: &[Section], per_hour: f64) -> Network {
    unlinked(&[path(outline.to_vec(), light((outline.len() - 1) * 2 / 3, 45, 60), per_hour)])
}

#[test]
fn a_centimeter_of_error_hardly_changes_the_flow_or_the_missed_greens() {
    let figures = |outline: &[Section]| {
        (road(outline, 2500.0).finished(10), road(outline, 1400.0).missed_greens(10))
    };
    let exact = figures(&outline_of([2.0; 3]));
    assert!(is_within(5, exact.0, 2194), "{exact:?}");

    let every_meter = along_axis(&(-60..=30).map(f64::from).collect::<Vec<_>>(), 2.0);
    for outline in [
        outline_of([2.0, 2.0, 1.99]),
        outline_of([2.0, 2.01, 2.0]),
        surveyed(&every_meter, 37.0, 0.001),
        surveyed(&every_meter, 37.0, 0.01),
    ] {
        let (finished, missed) = figures(&outline);
        assert!(is_within(3, finished, exact.0), "{finished} against {exact:?}");
        assert!(
            2 * exact.1 <= 3 * missed && 2 * missed <= 3 * exact.1,
            "{missed} against {exact:?}"
        );
    }
    for width in [2.05, 2.1] {
        let finished = road(&outline_of([2.0, width, 2.0]), 2500.0).finished(10);
        assert!(is_within(5, finished, exact.0), "{finished} against {exact:?}, at {width} m");
    }
}
