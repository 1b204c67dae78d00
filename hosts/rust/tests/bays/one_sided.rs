//! Straight bays that lie to one side, or whose way out does.

use support::bay::{Bay, PLAIN};
use support::{dice::Dice, plans::for_each_seed};

const OUT_TO_ONE_SIDE: Bay = Bay { bay_width: 4.0, way_out_shift: -1.0, bay_end: 3.0, ..PLAIN };

/// A path with its right edge on y = 0, and a light that's green for some seconds of each minute.
fn beside_axis(path_width: f64, seconds: usize, bay: Bay) -> Bay {
    Bay {
        path_width,
        middle: path_width / 2.0,
        red: 600 - 10 * seconds,
        green: 10 * seconds,
        ..bay
    }
}

#[test]
fn a_bay_whose_way_out_is_to_one_side_costs_at_most_a_fifth_of_the_riders() {
    OUT_TO_ONE_SIDE.check_cost(1..=10);
}

#[test]
fn a_long_bay_beside_a_narrow_path_costs_at_most_a_fifth_of_the_riders() {
    let bay = Bay { bay_width: 6.0, leftward: 1.0, bay_start: -10.0, ..PLAIN };
    beside_axis(1.5, 8, bay).check_cost(1..=10);
}

/// Draws a bay on either side of a path that only just fits its files of riders.
fn check_drawn_one_sided_bay(dice: &mut Dice) {
    let (width, bay_width) = (dice.pick(&[1.2, 1.5, 1.5, 1.6, 2.3]), dice.pick(&[5.0, 6.0, 6.0]));
    let bay = Bay {
        bay_width,
        leftward: dice.pick(&[1.0, 0.0]),
        start: -40.0,
        bay_start: dice.pick(&[-6.5, -10.0, -12.0, -25.0]),
        bay_end: dice.pick(&[0.5, 0.5, 3.0]),
        ..PLAIN
    };
    beside_axis(width, dice.pick(&[6, 8, 8, 15]), bay).check_cost(1..=6);
}

/// Draws a bay whose way out lies along one of its edges, or halfway there.
fn check_drawn_way_out(dice: &mut Dice) {
    let width = dice.pick(&[1.5, 2.0, 2.0, 2.0, 2.5, 3.0]);
    let bay_width = dice.pick(&[width + 1.0, 4.0, 5.0, 6.0]);

    // This part of the extra width is on the side of the way out.
    let (side, part) = (dice.pick(&[-1.0, 1.0]), dice.pick(&[0.5, 0.5, 1.0]));
    let bay = Bay {
        bay_width,
        leftward: if side > 0.0 { part } else { 1.0 - part },
        way_out_shift: side * part * (bay_width - width) * dice.pick(&[0.5, 1.0, 1.0]),
        start: -35.0,
        bay_start: dice.pick(&[-6.5, -6.5, -12.0]),
        bay_end: dice.pick(&[3.0, 5.0, 8.0, 16.0]),
        ..PLAIN
    };
    beside_axis(width, dice.pick(&[8, 15, 15]), bay).check_cost(1..=2);
}

#[test]
fn no_bay_on_one_side_of_a_narrow_path_costs_more_than_a_fifth() {
    for_each_seed([5, 7].into_iter(), check_drawn_one_sided_bay);
}

#[test]
fn no_bay_whose_way_out_is_out_of_line_with_its_way_in_costs_more_than_a_fifth() {
    for_each_seed(12..18, check_drawn_way_out);
}

#[test]
#[ignore = "slow/hosts.sh runs this"]
fn none_of_many_more_one_sided_bays_costs_more_than_a_fifth() {
    for_each_seed(0..20, check_drawn_one_sided_bay);
    for_each_seed(0..48, check_drawn_way_out);
}

/// No line lasts from the way in to the way out, so riders can't see which way their neighbors go.
#[test]
fn nobody_is_wedged_into_a_short_bay_whose_way_out_is_wholly_to_one_side() {
    let short = Bay { bay_width: 6.0, bay_start: -3.0, bay_end: 2.0, ..PLAIN };
    for (start, way_out_shift) in [(-25.0, 2.0), (-35.0, 2.0), (-25.0, -2.0)] {
        let bay = Bay { start, way_out_shift, ..short };
        for seed in 1..=10 {
            let mut junction = bay.network().build(seed).unwrap();
            let [before, after] = [5100, 1200].map(|time| {
                junction.advance(time).unwrap();
                junction.path_totals().unwrap()[0].finished
            });
            assert!(after > before, "seed {seed} is locked in {bay:?}");
        }
    }
}
