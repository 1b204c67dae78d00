//! Watches a queue that stands on a bend, and runs back through a fork.

use stet_junction::*;
use support::{calm::Stands, networks::Network, plans::*};

#[test]
fn riders_who_stand_in_a_fork_do_not_shake() {
    let network = Network {
        paths: vec![
            path(along_axis(&[-80.0, 0.0, 2.0, 50.0], 2.0), None, 1200.0),
            path(quarter_turn(2.0, 2.0, 4.0, -45.0), light(6, 45, 60), 0.0),
        ],
        branches: vec![Branch { path: 1, off: 0, section: 2, share: 0.5 }],
        joins: vec![],
    };
    for seed in 1..=6 {
        let (mut junction, mut stands) = (network.build(seed).unwrap(), Stands::default());
        (0..6000).for_each(|_| stands.check(&junction.advance(1).unwrap()));
    }
}
