//! Checks that riders get turns, however many queues stand across their path.

use std::collections::HashMap;
use stet_junction::*;
use support::{dice::Dice, networks::Network, plans::*};

/// Nobody on the last path may stay within 50 cm of one place for over three minutes.
fn check_turns(network: &Network, seconds: usize) {
    let (mut junction, mut stands) = (network.build(1).unwrap(), HashMap::new());
    for now in 1..=seconds {
        let positions = junction.advance(10).unwrap().positions;
        for rider in positions.iter().filter(|rider| rider.path == network.paths.len() - 1) {
            let stand = stands.entry(rider.rider).or_insert((rider.x, rider.y, now));
            if (rider.x - stand.0).hypot(rider.y - stand.1) > 0.5 {
                *stand = (rider.x, rider.y, now);
            }
            assert!(now - stand.2 <= 180, "{rider:?} has stood since {} s", stand.2);
        }
    }
}

#[test]
fn queues_on_a_path_and_its_branch_let_a_third_path_across() {
    let main = along_axis(&[-30.0, 0.0, 20.0, 30.0, 50.0], 3.0);
    let bypass =
        eastward(&[(0.0, -1.5, 1.5), (10.0, -2.5, 0.5), (20.0, -2.5, 0.5), (30.0, -1.5, 1.5)]);
    for priority in [0, 2] {
        let network = Network {
            paths: vec![
                CyclePath { priority: 1, ..path(main.clone(), light(2, 40, 60), 500.0) },
                CyclePath { priority: 1, ..path(bypass.clone(), light(2, 10, 30), 0.0) },
                CyclePath { priority, ..path(northward(10.0, &[-30.0, 30.0]), None, 400.0) },
            ],
            branches: vec![Branch { path: 1, off: 0, section: 1, share: 0.3 }],
            joins: vec![Join { path: 1, onto: 0, section: 3 }],
        };
        check_turns(&network, 3600);
    }
}

/// Draws two or three roads with endless queues, whose lights take turns, and a track across them.
/// The roads may overlap, lie side by side or be apart, and may branch off the first and join it.
fn check_drawn_queues(dice: &mut Dice) {
    let (width, count) = (dice.pick(&[2.0, 3.0]), dice.pick(&[2, 2, 3]));
    let green = |road: usize| light(2, 60 * road / count, 60 * road / count + 18);
    let main = along_axis(&[-20.0, 0.0, 20.0, 30.0, 40.0], width);
    let mut network = unlinked(&[path(main, green(0), 1200.0)]);
    for road in 1..count {
        let (is_branch, side) = (dice.below(4) > 0, if road == 1 { -1.0 } else { 1.0 });
        let least = if is_branch { dice.pick(&[1.0, width]) } else { width };
        let y = side * (least + dice.pick(&[0.0, 0.0, 0.5, 3.0]));
        let is_join = is_branch && dice.below(2) == 0;
        let [start, end] = [is_branch, is_join].map(|is_linked| if is_linked { 0.0 } else { y });
        let rows = [(0.0, start), (10.0, y), (20.0, y), (30.0, end)];
        let outline = eastward(&rows.map(|(x, y)| (x, y - width / 2.0, y + width / 2.0)));
        network.paths.push(path(outline, green(road), if is_branch { 0.0 } else { 1200.0 }));
        network.branches.extend(is_branch.then_some(Branch {
            path: road,
            off: 0,
            section: 1,
            share: 0.3,
        }));
        network.joins.extend(is_join.then_some(Join { path: road, onto: 0, section: 3 }));
    }

    let x = dice.pick(&[0.0, 3.0, 10.0, 10.0, 16.0]);
    let mut track = northward(x, &[dice.pick(&[-25.0, -25.0, -25.0, 0.0]), 25.0]);
    if dice.below(2) == 0 {
        track =
            track.iter().rev().map(|own| Section { left: own.right, right: own.left }).collect();
    }
    network.paths.push(CyclePath { priority: dice.pick(&[-1, 0, 1]), ..path(track, None, 300.0) });
    check_turns(&network, 900);
}

#[test]
fn no_queues_keep_a_crossing_shut_while_their_lights_keep_turning_green() {
    for_each_seed(0..16, check_drawn_queues);
}

#[test]
#[ignore = "slow/hosts.sh runs this"]
fn none_of_many_more_queues_keeps_a_crossing_shut() {
    for_each_seed(16..100, check_drawn_queues);
}

#[test]
fn two_long_branches_do_not_lock_each_other_in_with_their_queues_across_the_track() {
    for_each_seed([42, 58, 188].into_iter(), check_drawn_queues);
}
