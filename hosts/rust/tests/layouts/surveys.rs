//! Compares a road that's drawn exactly with the same road as a survey might have it.

use crate::{dice::Dice, networks::Network, plans::*};
use stet_junction::*;

/// Turns an outline about the origin, and rounds it to some unit.
fn surveyed(outline: &[Section], degrees: f64, unit: f64) -> Vec<Section> {
    let (sin, cos) = degrees.to_radians().sin_cos();
    let round = |meters: f64| (meters / unit).round() * unit;
    let moved = |Point { x, y }| Point { x: round(x * cos - y * sin), y: round(x * sin + y * cos) };
    outline.iter().map(|own| Section { left: moved(own.left), right: moved(own.right) }).collect()
}

/// The widths are those at x = -60, 0 and 30.
fn outline_of(widths: [f64; 3]) -> Vec<Section> {
    [-60.0, 0.0, 30.0].iter().zip(widths).flat_map(|(&x, width)| along_axis(&[x], width)).collect()
}

/// Its light is two thirds of the way through its sections.
fn road(outline: &[Section], per_hour: f64) -> Network {
    unlinked(&[path(outline.to_vec(), light((outline.len() - 1) * 2 / 3, 45, 60), per_hour)])
}

#[test]
#[ignore = "slow/hosts.sh runs this"]
fn a_centimeter_of_error_hardly_changes_the_flow_or_the_missed_greens() {
    let figures = |outline: &[Section]| {
        (road(outline, 2500.0).finished(10), road(outline, 1400.0).missed_greens(10))
    };
    let exact = figures(&outline_of([2.0; 3]));
    assert!(is_within(5, exact.0, 2194), "{exact:?}");

    let every_meter = along_axis(&(-60..=30).map(f64::from).collect::<Vec<_>>(), 2.0);
    for outline in [
        outline_of([2.0, 2.0, 1.99]),
        outline_of([2.0, 2.01, 2.0]),
        surveyed(&every_meter, 37.0, 0.001),
        surveyed(&every_meter, 37.0, 0.01),
    ] {
        let (finished, missed) = figures(&outline);
        assert!(is_within(3, finished, exact.0), "{finished} against {exact:?}");
        assert!(
            2 * exact.1 <= 3 * missed && 2 * missed <= 3 * exact.1,
            "{missed} against {exact:?}"
        );
    }
    for width in [2.05, 2.1] {
        let finished = road(&outline_of([2.0, width, 2.0]), 2500.0).finished(10);
        assert!(is_within(5, finished, exact.0), "{finished} against {exact:?}, at {width} m");
    }
}

/// Two bikes fit abreast at each of these widths, and three don't. So there may be no width at which
/// riders suddenly ride in another way.
#[test]
#[ignore = "slow/hosts.sh runs this"]
fn the_flow_changes_gradually_as_a_road_narrows_after_its_light() {
    let mix = Mix { ordinary: 3000.0, electric: 0.0, cargo: 0.0, in_pairs: 0.0 };
    let flow = |step: i32| {
        let beyond = along_axis(&[5.0, 20.0], 2.1 - 0.03 * f64::from(step));
        let outline = [along_axis(&[-40.0, 0.0], 2.1), beyond].concat();
        unlinked(&[CyclePath { mix, ..path(outline, light(1, 45, 60), 0.0) }]).finished(4)
    };
    let flows: Vec<_> = (0..=20).map(flow).collect();
    assert!(flows.windows(2).all(|pair| is_within(5, pair[1], pair[0])), "{flows:?}");
}

/// Draws a road with or without a bay, and rounds it to centimeters at some angle.
fn check_drawn_survey(dice: &mut Dice) {
    let width = dice.pick(&[1.2, 1.65, 1.95, 2.7]);
    let outline = [
        along_axis(&[-40.0, -20.0, -8.0], width),
        along_axis(&[-7.0, -3.0, 0.0], width + dice.pick(&[0.0, 0.0, 1.45, 2.9])),
        along_axis(&[dice.pick(&[0.5, 3.0, 8.0]), 10.0, 20.0], width),
    ]
    .concat();
    let rounded = surveyed(&outline, dice.below(360) as f64, 0.01);
    let [expected, found] = [outline, rounded].map(|own| road(&own, 1200.0 * width).finished(4));
    assert!(is_within(5, found, expected), "{found} against {expected}");
}

#[test]
fn rounding_a_plan_to_centimeters_hardly_changes_its_flow() {
    for_each_seed(0..4, check_drawn_survey);
}

#[test]
#[ignore = "slow/hosts.sh runs this"]
fn nor_that_of_many_more() {
    for_each_seed(4..20, check_drawn_survey);
}
