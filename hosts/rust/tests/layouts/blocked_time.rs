//! Compares the time in each crossing's total with what the frames show.

use stet_junction::*;
use support::{networks::Network, plans::*};

fn blocked_times(junction: &Junction) -> Vec<usize> {
    junction.crossing_totals().unwrap().iter().map(|totals| totals.blocked_time).collect()
}

#[test]
fn a_crossing_that_both_of_its_paths_block_at_once_counts_that_time_once() {
    let beside = eastward(&[(0.0, -1.0, 1.0), (8.0, -3.0, -1.0), (30.0, -3.0, -1.0)]);
    let network = Network {
        paths: vec![
            path(along_axis(&[-30.0, 0.0, 8.0, 30.0], 2.0), light(2, 45, 60), 1200.0),
            path(beside, light(1, 45, 60), 0.0),
        ],
        branches: vec![Branch { path: 1, off: 0, section: 1, share: 0.5 }],
        joins: vec![],
    };

    let [mut stepped, mut at_once] = [1, 1].map(|seed| network.build(seed).unwrap());
    let frames = (0..6000).map(|_| stepped.advance(1).unwrap());
    let shown = frames.filter(|frame| frame.blockages.iter().any(|spell| spell.until.is_none()));
    assert_eq!(vec![shown.count()], blocked_times(&stepped));

    at_once.advance(6000).unwrap();
    assert_eq!(blocked_times(&at_once), blocked_times(&stepped));
    assert!(blocked_times(&at_once)[0] > 3000, "the queues should reach the crossing");
}
