//! Compares a road that's drawn exactly with the same road as a survey might have it.

use crate::cuts::*;
use stet_junction::*;
use support::{dice::Dice, networks::Network, plans::*};

/// Turns an outline about the origin, and rounds it to some unit.
fn surveyed(outline: &[Section], degrees: f64, unit: f64) -> Vec<Section> {
    let (sin, cos) = degrees.to_radians().sin_cos();
    let round = |meters: f64| (meters / unit).round() * unit;
    let moved = |Point { x, y }| Point { x: round(x * cos - y * sin), y: round(x * sin + y * cos) };
    outline.iter().map(|own| Section { left: moved(own.left), right: moved(own.right) }).collect()
}

/// The widths are those at x = -60, 0 and 30.
fn outline_of(widths: [f64; 3]) -> Vec<Section> {
    [-60.0, 0.0, 30.0].iter().zip(widths).flat_map(|(&x, width)| along_axis(&[x], width)).collect()
}

fn every_meter(width: f64) -> Vec<Section> {
    along_axis(&(-60..=30).map(f64::from).collect::<Vec<_>>(), width)
}

/// Its light is two thirds of the way through its sections.
fn road(outline: &[Section], per_hour: f64) -> Network {
    unlinked(&[path(outline.to_vec(), light((outline.len() - 1) * 2 / 3, 45, 60), per_hour)])
}

#[test]
#[ignore = "slow/hosts.sh runs this"]
fn a_centimeter_of_error_hardly_changes_the_flow_or_the_missed_greens() {
    let figures = |outline: &[Section]| {
        (road(outline, 2500.0).finished(1..=10), road(outline, 1400.0).missed_greens(1..=10))
    };
    let exact = figures(&outline_of([2.0; 3]));
    assert!(is_within(5, exact.0, 2194), "{exact:?}");

    for outline in [
        outline_of([2.0, 2.0, 1.99]),
        outline_of([2.0, 2.01, 2.0]),
        surveyed(&every_meter(2.0), 37.0, 0.001),
        surveyed(&every_meter(2.0), 37.0, 0.01),
    ] {
        let (finished, missed) = figures(&outline);
        assert!(is_within(3, finished, exact.0), "{finished} against {exact:?}");
        assert!(
            2 * exact.1 <= 3 * missed && 2 * missed <= 3 * exact.1,
            "{missed} against {exact:?}"
        );
    }
    for width in [2.05, 2.1] {
        let finished = road(&outline_of([2.0, width, 2.0]), 2500.0).finished(1..=10);
        assert!(is_within(5, finished, exact.0), "{finished} against {exact:?}, at {width} m");
    }
}

/// Two bikes fit abreast at each of these widths, and three don't. So there may be no width at which
/// riders suddenly ride in another way.
#[test]
#[ignore = "slow/hosts.sh runs this"]
fn the_flow_changes_gradually_as_a_road_narrows_after_its_light() {
    let flow = |step: i32| {
        let beyond = along_axis(&[5.0, 20.0], 2.1 - 0.03 * f64::from(step));
        let outline = [along_axis(&[-40.0, 0.0], 2.1), beyond].concat();
        unlinked(&[CyclePath { mix: ORDINARY_BIKES, ..path(outline, light(1, 45, 60), 0.0) }])
            .finished(1..=4)
    };
    let flows: Vec<_> = (0..=20).map(flow).collect();
    assert!(flows.windows(2).all(|pair| is_within(5, pair[1], pair[0])), "{flows:?}");
}

/// Draws a road with or without a bay, and rounds it to centimeters at some angle.
fn check_drawn_survey(dice: &mut Dice) {
    let width = dice.pick(&[1.2, 1.65, 1.95, 2.7]);
    let outline = [
        along_axis(&[-40.0, -20.0, -8.0], width),
        along_axis(&[-7.0, -3.0, 0.0], width + dice.pick(&[0.0, 0.0, 1.45, 2.9])),
        along_axis(&[dice.pick(&[0.5, 3.0, 8.0]), 10.0, 20.0], width),
    ]
    .concat();
    let rounded = surveyed(&outline, dice.below(360) as f64, 0.01);
    let [expected, found] =
        [outline, rounded].map(|own| road(&own, 1200.0 * width).finished(1..=4));
    assert!(is_within(5, found, expected), "{found} against {expected}");
}

#[test]
fn rounding_a_plan_to_centimeters_hardly_changes_its_flow() {
    for_each_seed(0..4, check_drawn_survey);
}

#[test]
#[ignore = "slow/hosts.sh runs this"]
fn rounding_many_more_plans_hardly_changes_their_flow() {
    for_each_seed(4..20, check_drawn_survey);
}

#[derive(Clone, Copy, Debug)]
struct Figures {
    finished: usize,
    missed: usize,
}

impl Figures {
    /// The mixes are those for a road of this width.
    fn of(outline: &[Section], width: f64) -> Figures {
        let finished = road(outline, 1250.0 * width).finished(1..=10);
        Figures { finished, missed: road(outline, 700.0 * width).missed_greens(1..=10) }
    }

    fn check_keeps_up_with(self, other: Figures) {
        let holds =
            100 * self.finished >= 98 * other.finished && 2 * self.missed <= 3 * other.missed;
        assert!(holds, "{self:?} against {other:?}");
    }
}

#[test]
fn a_road_that_loses_a_centimeter_keeps_up_with_one_that_never_had_it() {
    let [losing, narrow] =
        [[2.25, 2.25, 2.24], [2.23; 3]].map(|widths| Figures::of(&outline_of(widths), 2.25));
    losing.check_keeps_up_with(narrow);
}

#[test]
#[ignore = "slow/hosts.sh runs this"]
fn at_each_width_a_road_that_loses_a_centimeter_or_is_rounded_keeps_up_with_a_narrower_one() {
    let flows = [
        (1.5, 1954),
        (2.0, 2194),
        (2.25, 2828),
        (2.5, 3096),
        (3.0, 3718),
        (3.5, 4124),
        (4.0, 4859),
    ];
    for (width, flow) in flows {
        println!("{width} m");
        let exact = road(&outline_of([width; 3]), 1250.0 * width).finished(1..=10);
        assert!(is_within(3, exact, flow), "{exact} against {flow}");

        let narrow = Figures::of(&outline_of([width - 0.02; 3]), width);
        let rounded = surveyed(&every_meter(width), 37.0, 0.01);
        for outline in [outline_of([width, width, width - 0.01]), rounded] {
            let found = Figures::of(&outline, width);
            found.check_keeps_up_with(narrow);
            assert!(100 * found.finished <= 103 * exact, "{found:?} against {exact}");
        }
    }
}

#[test]
#[ignore = "slow/hosts.sh runs this"]
fn a_road_that_loses_five_centimeters_keeps_up_with_one_that_never_had_them() {
    for (width, end) in [(4.0, 3.95), (3.0, 2.95)] {
        let narrow = Figures::of(&outline_of([end; 3]), width);
        Figures::of(&outline_of([width, width, end]), width).check_keeps_up_with(narrow);
    }
}

#[test]
#[ignore = "slow/hosts.sh runs this"]
fn a_road_that_is_a_little_wider_at_its_light_keeps_up_with_an_exact_one() {
    let exact = Figures::of(&outline_of([4.0; 3]), 4.0);
    for width in [4.01, 4.05] {
        Figures::of(&outline_of([4.0, width, 4.0]), 4.0).check_keeps_up_with(exact);
    }
}

#[test]
#[ignore = "slow/hosts.sh runs this"]
fn rounding_a_real_bay_hardly_changes_its_flow() {
    let rows = [(-60.0, 3.0), (-7.0, 3.0), (-6.5, 5.0), (0.0, 5.0), (16.0, 3.0), (30.0, 3.0)];
    let outline = eastward(&rows.map(|(x, width)| (x, -width / 2.0, width / 2.0)));
    let [rounded, exact] =
        [surveyed(&outline, 37.0, 0.01), outline].map(|own| road(&own, 3750.0).finished(1..=10));
    assert!(is_within(3, rounded, exact) && is_within(3, exact, rounded), "{rounded}, {exact}");
}

/// Draws a road whose edges stray by up to 5 cm, outward or both ways, and may cut it in two.
/// It's narrowest somewhere after its light.
fn check_drawn_strays(dice: &mut Dice) {
    let width = dice.pick(&[1.45, 1.5, 1.8, 2.15, 2.25, 2.5, 3.0, 3.75, 4.0]);
    let spacing = dice.pick(&[1, 3, 30, 30]);
    let both_ways = if spacing < 30 { [11, 11] } else { [6, 6] };
    let choices = dice.pick(&[[2, 2], [6, 1], [1, 6], [6, 6], both_ways]);
    let mut rows = vec![];
    for x in (-60..=30).step_by(spacing) {
        let [right, left] = choices.map(|count| 0.01 * dice.below(count) as f64);
        rows.push((f64::from(x), -right, width + left));
    }
    let narrowest = rows.len() - 1 - dice.below(rows.len() / 3);
    rows[narrowest] = (rows[narrowest].0, 0.0, width);
    let widest = rows.iter().map(|(_, right, left)| left - right).fold(width, f64::max);

    let mut network = road(&eastward(&rows), 1250.0 * width);
    if let Some(link) = dice.pick(&[None, None, Some(Link::Join), Some(Link::Branch)]) {
        network = cut(network, 0, 1 + dice.below(rows.len() - 2), link);
    }
    let found = network.finished(1..=3);
    let [least, most] =
        [width, widest].map(|own| road(&outline_of([own; 3]), 1250.0 * width).finished(1..=3));
    let holds = 98 * least <= 100 * found && 100 * found <= 103 * most;
    assert!(holds, "{found} against {least} at {width} m and {most} at {widest} m");
}

#[test]
fn a_road_whose_edges_stray_does_as_well_as_its_narrowest_width_and_no_better_than_its_widest() {
    for_each_seed(0..4, check_drawn_strays);
}

#[test]
#[ignore = "slow/hosts.sh runs this"]
fn many_more_roads_whose_edges_stray_do_as_well_as_their_narrowest_width() {
    for_each_seed(4..24, check_drawn_strays);
}
