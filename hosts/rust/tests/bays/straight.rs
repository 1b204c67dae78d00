//! Bays whose way out is in line with their way in.

use support::bay::{Bay, Plan, PLAIN};
use support::{dice::Dice, plans::*};

const ABRUPT_BAY: Bay = Bay { bay_width: 6.0, bay_end: 0.5, ..PLAIN };

#[test]
fn a_bay_that_ends_just_after_the_line_costs_at_most_a_fifth_of_the_riders() {
    (1..=4).for_each(|seed| ABRUPT_BAY.check_cost(seed..=seed));
}

#[test]
fn a_bay_with_a_slanted_line_or_on_a_bend_costs_at_most_a_fifth_of_the_riders() {
    for plan in [Plan::Slanted(0.5), Plan::Slanted(-0.3), Plan::Bent(30.0)] {
        Bay { plan, start: -30.0, bay_end: 3.0, ..ABRUPT_BAY }.check_cost(1..=1);
    }
}

fn check_drawn_bay(dice: &mut Dice) {
    // The riders have the same seed as the layout.
    let seed = dice.0 as i64;
    let path_width = dice.pick(&[1.0, 1.2, 1.5, 2.0, 2.0, 2.3, 2.5, 3.0, 4.0]);
    let bay = Bay {
        path_width,
        bay_width: dice.pick(&[path_width + 0.5, path_width + 1.0, 5.0, 6.0, 6.0]),
        leftward: dice.pick(&[0.0, 0.5, 0.5, 1.0]),
        start: -45.0,
        bay_start: dice.pick(&[-3.0, -6.5, -12.0, -25.0]),
        bay_end: dice.pick(&[0.01, 0.5, 3.0, 8.0, 16.0]),
        green: dice.pick(&[60, 150, 300]),
        mix: dice.pick(&[PLAIN.mix, ORDINARY_BIKES, MANY_CARGO_BIKES]),
        ..PLAIN
    };
    bay.check_cost(seed..=seed);
}

#[test]
fn no_bay_of_up_to_six_meters_costs_more_than_a_fifth_of_the_riders() {
    for_each_seed(0..5, check_drawn_bay);
}

#[test]
#[ignore = "slow/hosts.sh runs this"]
fn none_of_many_more_straight_bays_costs_more_than_a_fifth() {
    for_each_seed(5..48, check_drawn_bay);
}

#[test]
fn an_endless_queue_leaves_nobody_behind_in_a_bay() {
    for (path_width, bay_end, green) in [(2.0, 0.5, 150), (2.0, 8.0, 60), (3.5, 8.0, 60)] {
        for leftward in [0.5, 1.0] {
            let bay = Bay { path_width, bay_end, green, leftward, start: -30.0, ..ABRUPT_BAY };
            let mut junction = bay.network().build(1).unwrap();
            let queued = junction.advance(2 * (450 + green) + 449).unwrap().positions;

            // That's a minute of green, which is some three times what the bay takes to empty.
            let later = junction.advance(600 / green * (450 + green)).unwrap().positions;
            for rider in queued.iter().filter(|rider| rider.x > bay.bay_start) {
                let is_left = later.iter().any(|seen| seen.rider == rider.rider);
                assert!(!is_left, "{rider:?} is left behind in {bay:?}");
            }
        }
    }
}
