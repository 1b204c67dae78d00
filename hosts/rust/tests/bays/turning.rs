//! Bays that some or all of the riders turn out of.

use stet_junction::*;
use support::bay::{Bay, Plan, Turn, PLAIN};
use support::collisions::{check_overlaps, MOST_OVERLAP};
use support::{crowd::run_crowd_through, dice::Dice, plans::*, watch::has_riders};

const TURN: Turn = Turn { at: 0.0, radius: 3.0, pieces: 6, share: Some(0.5) };

/// Half of the riders turn right at the stop line.
const SPLIT: Bay = Bay { bay_end: 16.0, end: 60.0, ..PLAIN }.with_turn(TURN);

/// Returns a bay, and a seed for its riders.
fn draw_split(dice: &mut Dice) -> (Bay, i64) {
    let path_width = dice.pick(&[1.2, 1.5, 2.0, 2.0, 2.0, 2.5, 3.0]);
    let share = dice.pick(&[None, None, Some(0.1), Some(0.3), Some(0.5), Some(0.8)]);
    let earliest = if share.is_some() { -3.0 } else { 0.0 };
    let bay = Bay {
        path_width,
        bay_width: dice.pick(&[path_width + 0.5, path_width + 1.0, 4.0, 5.0, 6.0, 6.0]),
        leftward: dice.pick(&[1.0, 0.5, 0.5, 0.0]),
        start: -35.0,
        bay_start: dice.pick(&[-4.0, -6.5, -6.5, -12.0]),
        bay_end: dice.pick(&[3.0, 8.0, 16.0, 16.0]),
        turn: Some(Turn {
            at: dice.pick(&[earliest, 0.0, 0.0, 2.0, 5.0]),
            radius: dice.pick(&[1.5, 3.0, 3.0, 6.0, 12.0]),
            pieces: dice.pick(&[3, 6, 6]),
            share,
        }),
        plan: dice.pick(&[Plan::Mirrored, Plan::Straight]),
        green: dice.pick(&[100, 150, 150, 300]),
        mix: dice.pick(&[SPLIT.mix, SPLIT.mix, ORDINARY_BIKES, MANY_CARGO_BIKES]),
        ..SPLIT
    };
    (bay, dice.below(1000) as i64)
}

const WIDTHS: [f64; 3] = [3.0, 4.0, 6.0];

#[test]
fn a_bay_with_a_branch_costs_at_most_a_fifth_of_the_riders() {
    assert!(SPLIT.check_cost_at(&WIDTHS, 1..=1) >= 160);
}

#[test]
fn a_bay_that_narrows_round_a_bend_costs_at_most_a_fifth_of_the_riders() {
    assert!(SPLIT.with_turn(Turn { share: None, ..TURN }).check_cost_at(&WIDTHS, 1..=1) >= 160);
}

#[test]
#[ignore = "slow/hosts.sh runs this"]
fn a_bay_with_a_branch_costs_at_most_a_fifth_for_other_seeds_shares_sides_and_places() {
    for seed in [2, 3] {
        assert!(SPLIT.check_cost_at(&WIDTHS, seed..=seed) >= 160);
    }
    for share in [0.2, 1.0] {
        SPLIT.with_turn(Turn { share: Some(share), ..TURN }).check_cost_at(&WIDTHS, 1..=1);
    }
    Bay { plan: Plan::Mirrored, ..SPLIT }.check_cost_at(&WIDTHS, 1..=1);
    for at in [2.0, -3.0] {
        SPLIT.with_turn(Turn { at, ..TURN }).check_cost_at(&WIDTHS, 1..=1);
    }
}

/// README.md's warnings about forks go by these.
#[test]
#[ignore = "slow/hosts.sh runs this"]
fn on_a_two_meter_path_a_bay_before_a_turn_gains_little_unless_everyone_turns() {
    let counts = [Some(0.2), Some(0.5), None].map(|share| {
        let split = SPLIT.with_turn(Turn { share, ..TURN });
        [2.0, 3.0, 4.0, 6.0].map(|bay_width| Bay { bay_width, ..split }.network().finished(1..=1))
    });
    assert_eq!(counts, [[207, 208, 209, 205], [197, 206, 202, 199], [161, 196, 196, 191]]);
}

#[test]
fn a_bay_on_a_path_that_is_too_narrow_for_two_ways_costs_at_most_a_fifth() {
    let narrow = Bay { path_width: 1.5, bay_width: 6.0, start: -35.0, bay_end: 8.0, ..SPLIT };
    narrow.with_turn(Turn { radius: 1.5, share: Some(0.3), ..TURN }).check_cost(647..=647);
}

fn check_drawn_split(seed: u64) {
    let (bay, riders) = draw_split(&mut Dice(seed));
    bay.check_cost(riders..=riders);
}

#[test]
fn no_bay_that_riders_turn_out_of_costs_more_than_a_fifth_of_them() {
    (0..6).for_each(check_drawn_split);
}

#[test]
#[ignore = "slow/hosts.sh runs this"]
fn none_of_many_more_bays_that_riders_turn_out_of_costs_more_than_a_fifth() {
    (6..100).for_each(check_drawn_split);
}

fn run_crowd_through_split(seed: u64) {
    println!("seed {seed}");
    let mut dice = Dice(seed);
    let split = Bay { mix: NOBODY, red: 200, ..draw_split(&mut dice).0 };
    run_crowd_through(&split.network(), &mut dice);
}

#[test]
fn everyone_gets_out_of_a_bay_with_a_turn_unharmed_and_by_their_own_route() {
    (0..20).for_each(run_crowd_through_split);
}

#[test]
#[ignore = "slow/hosts.sh runs this"]
fn everyone_gets_out_of_many_more_bays_with_a_turn_unharmed() {
    (20..200).for_each(run_crowd_through_split);
}

/// Returns the missed greens of an hour with no bay, and with bays of 4 and 6 m.
fn missed_in_an_hour(per_hour: f64, seeds: i64) -> [usize; 3] {
    let split =
        Bay { mix: commuters(per_hour), ..SPLIT }.with_turn(Turn { share: Some(0.2), ..TURN });
    [2.0, 4.0, 6.0].map(|bay_width| {
        let network = Bay { bay_width, ..split }.network();
        let run = |seed| network.build(seed).unwrap().advance(36_000).unwrap().missed_greens.len();
        (1..=seeds).map(run).sum()
    })
}

#[test]
fn a_bay_has_at_most_half_as_many_missed_greens_again_in_a_rush_hour() {
    for (per_hour, seeds) in [(800.0, 4), (1100.0, 2)] {
        let missed = missed_in_an_hour(per_hour, seeds);
        assert!(2 * missed[1].max(missed[2]) <= 3 * missed[0], "{missed:?} at {per_hour}");
    }
}

#[test]
fn a_second_light_at_the_fork_is_refused_with_advice() {
    let mut network = SPLIT.network();
    let greens = vec![Green { start: 100, duration: 200 }];
    network.paths[1].signals.push(Signal { stop_line: 0, cycle: 600, greens });
    assert_eq!(
        network.build(1).unwrap_err().to_string(),
        "path 1 has a light on the same section as another path, \
        but a light for those who turn needs a section of its own"
    );
}

/// Has forty riders queue, of whom every second turns. Returns how many stand in the bay at the end
/// of the red, and how many get over the line in the green.
fn fill_and_empty(split: Bay) -> (usize, usize) {
    let mut network = Bay { mix: NOBODY, red: 900, ..split }.network();
    network.paths[0].signals[0].cycle = 1800;
    let mut junction = network.build(1).unwrap();
    for id in 0..40 {
        junction.add_rider_via(0, &[1][..id % 2], Bike::Ordinary, 5.0).unwrap();
    }

    let (mut standing, mut over) = (0, 0);
    while has_riders(&junction) {
        let frame = junction.advance(1).unwrap();
        check_overlaps(&frame, |_, _| MOST_OVERLAP);
        let Frame { time, positions, .. } = frame;
        assert!(time < 18_000, "ten greens haven't been enough");
        if time == 899 {
            standing = positions.iter().filter(|at| at.speed == 0.0 && at.x - 0.95 >= -6.5).count();
        }
        if time == 1050 {
            over = 40 - positions.iter().filter(|at| at.path == 0 && at.x + 0.95 < 0.0005).count();
        }
    }

    assert!(junction.path_totals().unwrap().iter().all(|totals| totals.finished == 20));
    (standing, over)
}

#[test]
fn a_bay_with_a_branch_fills_up_at_red_and_empties_at_green() {
    let (_, without) = fill_and_empty(SPLIT);
    assert!(without >= 16);
    for (width, least) in [(4.0, 11), (6.0, 16)] {
        let (standing, over) = fill_and_empty(Bay { bay_width: width, ..SPLIT });
        assert!(standing >= least, "{standing} stand in a bay of {width} m");
        assert!(5 * over >= 4 * without, "{over} against {without}, in a bay of {width} m");
    }
}

/// The path only just fits two files, and all of the bay is on the far side from the turn.
const FAR_SIDE: Bay = Bay { path_width: 1.5, bay_width: 6.0, leftward: 1.0, start: -30.0, ..SPLIT };

#[test]
fn a_bay_on_the_far_side_from_the_turn_costs_at_most_a_fifth() {
    let turn = Turn { radius: 1.5, share: Some(0.3), ..TURN };
    for plan in [Plan::Straight, Plan::Mirrored] {
        Bay { plan, bay_end: 8.0, ..FAR_SIDE }.with_turn(turn).check_cost(1..=1);
    }
}

#[test]
fn a_bay_on_the_far_side_costs_at_most_a_fifth_if_few_or_none_turn() {
    let long = Bay { bay_start: -12.0, bay_end: 3.0, green: 100, mix: ORDINARY_BIKES, ..FAR_SIDE };
    for share in [0.0, 0.1] {
        long.with_turn(Turn { radius: 6.0, share: Some(share), ..TURN }).check_cost(341..=341);
    }
}

#[test]
fn those_who_wait_to_turn_do_not_keep_others_out_of_the_bay() {
    let (standing, _) = fill_and_empty(FAR_SIDE);
    assert!(standing >= 12, "{standing}");
}
