//! Compares forks of several widths that have no bay.

use stet_junction::*;
use support::{dice::Dice, networks::Network, plans::*};

fn t_junction(width: f64, per_hour: f64) -> Network {
    let turn = |end| path(quarter_turn(0.0, width, 3.0, end), None, 0.0);
    Network {
        paths: vec![
            path(along_axis(&[-60.0, 0.0], width), light(1, 45, 60), per_hour),
            turn(40.0),
            turn(-40.0),
        ],
        branches: [1, 2].map(|path| Branch { path, off: 0, section: 1, share: 0.5 }).into(),
        joins: vec![],
    }
}

#[test]
#[ignore = "slow/hosts.sh runs this"]
fn a_wider_t_junction_does_about_as_well_or_better() {
    let figures = [2.0, 2.25, 3.0, 4.0, 5.0].map(|width| {
        (t_junction(width, 2000.0).finished(1..=10), t_junction(width, 800.0).missed_greens(1..=10))
    });
    let narrow = figures[0];
    assert!(narrow.0 >= 1400, "{figures:?}");
    assert!(
        figures.iter().all(|wide| 100 * wide.0 >= 95 * narrow.0 && 2 * wide.1 <= 3 * narrow.1),
        "{figures:?}"
    );
}

/// Draws a fork with a turn to one side, and a way straight on or to the other side, and widens it.
fn check_drawn_fork(dice: &mut Dice) {
    let (radius, end) = (dice.pick(&[1.5, 3.0, 6.0]), dice.pick(&[-20.0, 20.0]));
    let (share, is_t) = (dice.pick(&[0.2, 0.5, 0.7]), dice.below(2) == 0);
    let xs = dice.pick(&[&[-40.0, 0.0][..], &[-40.0, 0.0, 2.0]]);
    let section = xs.len() - 1;
    let flow = |width| {
        let turn = |end| path(quarter_turn(xs[section], width, radius, end), None, 0.0);
        let mut network =
            unlinked(&[path(along_axis(xs, width), light(1, 45, 60), 2000.0), turn(end)]);
        network.branches.push(Branch { path: 1, off: 0, section, share });
        if is_t {
            network.paths.push(turn(-end));
            network.branches.push(Branch { path: 2, off: 0, section, share: 1.0 - share });
        } else {
            network.paths[0].outline.extend(along_axis(&[20.0], width));
        }
        network.finished(1..=2)
    };

    let widths = [2.0, dice.pick(&[2.25, 2.5, 3.0]), dice.pick(&[3.5, 4.0, 5.0, 6.0])];
    let flows = widths.map(flow);
    assert!(flows.windows(2).all(|pair| 100 * pair[1] >= 95 * pair[0]), "{flows:?} at {widths:?}");
}

#[test]
fn no_fork_gets_fewer_through_for_being_wider() {
    for_each_seed(0..4, check_drawn_fork);
}

#[test]
#[ignore = "slow/hosts.sh runs this"]
fn none_of_many_more_forks_gets_fewer_through_for_being_wider() {
    for_each_seed(4..20, check_drawn_fork);
}
