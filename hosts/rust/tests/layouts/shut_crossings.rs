//! Checks that riders get turns, however many queues stand across their path.

use crate::{networks::Network, plans::*};
use std::collections::HashMap;
use stet_junction::*;

/// Nobody on the last path may stay within 50 cm of one place for over three minutes.
fn check_turns(network: &Network, seconds: usize) {
    let (mut junction, mut stands) = (network.build(1).unwrap(), HashMap::new());
    for now in 1..=seconds {
        let positions = junction.advance(10).unwrap().positions;
        for rider in positions.iter().filter(|rider| rider.path == network.paths.len() - 1) {
            let stand = stands.entry(rider.rider).or_insert((rider.x, rider.y, now));
            if (rider.x - stand.0).hypot(rider.y - stand.1) > 0.5 {
                *stand = (rider.x, rider.y, now);
            }
            assert!(now - stand.2 <= 180, "{rider:?} has stood since {} s", stand.2);
        }
    }
}

#[test]
fn queues_on_a_path_and_its_branch_let_a_third_path_across() {
    let main = along_axis(&[-30.0, 0.0, 20.0, 30.0, 50.0], 3.0);
    let bypass =
        eastward(&[(0.0, -1.5, 1.5), (10.0, -2.5, 0.5), (20.0, -2.5, 0.5), (30.0, -1.5, 1.5)]);
    for priority in [0, 2] {
        let network = Network {
            paths: vec![
                CyclePath { priority: 1, ..path(main.clone(), light(2, 40, 60), 500.0) },
                CyclePath { priority: 1, ..path(bypass.clone(), light(2, 10, 30), 0.0) },
                CyclePath { priority, ..path(northward(10.0, &[-30.0, 30.0]), None, 400.0) },
            ],
            branches: vec![Branch { path: 1, off: 0, section: 1, share: 0.3 }],
            joins: vec![Join { path: 1, onto: 0, section: 3 }],
        };
        check_turns(&network, 3600);
    }
}
