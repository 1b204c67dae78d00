//! Sends crowds along paths that branch and join, and judges them only by what a viewer would see.

mod flows;
mod ragged;
mod retiming;

use std::ops::Range;
use support::crowd::{run_crowd, run_crowd_through};
use support::{dice::Dice, networks::Network};

#[test]
fn on_paths_that_branch_and_join_everyone_rides_their_own_route_unharmed() {
    (0..40).for_each(run_crowd);
}

#[test]
#[ignore = "slow/hosts.sh runs this"]
fn on_many_more_networks_everyone_rides_their_own_route_unharmed() {
    (40..300).for_each(run_crowd);
}

#[test]
fn bikes_stay_apart_just_behind_a_fork_on_a_bend() {
    [25, 49, 60, 87, 484].into_iter().for_each(run_crowd);
}

#[test]
fn a_cargo_bike_on_a_tight_bend_stays_out_of_one_that_stands_beside_it() {
    run_crowd(222);
}

#[test]
fn nobody_gives_way_for_good_to_someone_who_is_waiting_for_them() {
    [64, 129, 297].into_iter().for_each(run_crowd);
}

#[test]
fn queues_do_not_lock_in_loops_or_in_forks_that_others_cross() {
    [127, 142, 166, 237, 303, 513, 622, 646, 1016].into_iter().for_each(run_crowd);
}

#[test]
fn nobody_closes_a_ring_of_queues_because_another_route_is_waiting_behind_them() {
    run_crowd(285);
}

/// In each of these networks, two routes can each hold a crossing that the other has yet to go over,
/// while a third queues behind them. Whether a ring closes depends on who comes when.
fn run_crowds_through_rings(crowds: Range<u64>) {
    for seed in [285, 2192, 2802] {
        let network = Network::draw(&mut Dice(seed));
        for crowd in crowds.clone() {
            println!("seed {seed}, crowd {crowd}");
            run_crowd_through(&network, &mut Dice(crowd));
        }
    }
}

#[test]
fn no_crowd_locks_on_the_networks_whose_queues_can_form_a_ring() {
    run_crowds_through_rings(0..8);
}

#[test]
#[ignore = "slow/hosts.sh runs this"]
fn none_of_many_more_crowds_locks_where_queues_can_form_a_ring() {
    run_crowds_through_rings(8..40);
}
