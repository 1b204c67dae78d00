//! Compares forks of several widths that have no bay.

use crate::{networks::Network, plans::*};
use stet_junction::*;

fn t_junction(width: f64, per_hour: f64) -> Network {
    let turn = |end| path(quarter_turn(0.0, width, 3.0, end), None, 0.0);
    Network {
        paths: vec![
            path(along_axis(&[-60.0, 0.0], width), light(1, 45, 60), per_hour),
            turn(40.0),
            turn(-40.0),
        ],
        branches: [1, 2].map(|path| Branch { path, off: 0, section: 1, share: 0.5 }).into(),
        joins: vec![],
    }
}

#[test]
fn a_wider_t_junction_does_about_as_well_or_better() {
    let figures = [2.0, 2.25, 3.0, 4.0, 5.0].map(|width| {
        (t_junction(width, 2000.0).finished(10), t_junction(width, 800.0).missed_greens(10))
    });
    println!("{figures:?}");
    let narrow = figures[0];
    assert!(narrow.0 >= 1400);
    assert!(figures.iter().all(|wide| 100 * wide.0 >= 95 * narrow.0 && 2 * wide.1 <= 3 * narrow.1));
}
