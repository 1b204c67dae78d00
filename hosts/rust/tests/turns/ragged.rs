//! Sends crowds along straight roads whose edges stray, where riders' lines sway on the plan.

use stet_junction::*;
use support::{crowd::run_crowd_while, dice::Dice, networks::Network};

/// A corner may be this far over an edge, which is less than the least that one strays.
const OVERHANG: f64 = 0.009;

/// Returns the y of an edge that runs east, unless the x is beyond its ends.
fn edge_at(x: f64, edge: &[Point]) -> Option<f64> {
    let piece = edge.windows(2).find(|piece| piece[0].x <= x && x <= piece[1].x)?;
    let (from, to) = (piece[0], piece[1]);
    Some(from.y + (to.y - from.y) * (x - from.x) / (to.x - from.x))
}

fn check_on_paving(rider: &Position, right: &[Point], left: &[Point]) {
    let ((length, width), (sin, cos)) = (bike_size(rider.bike).unwrap(), rider.heading.sin_cos());
    for (ahead, aside) in [(0.5, 0.5), (0.5, -0.5), (-0.5, 0.5), (-0.5, -0.5)] {
        let x = rider.x + ahead * length * cos - aside * width * sin;
        let y = rider.y + ahead * length * sin + aside * width * cos;
        let (Some(least), Some(most)) = (edge_at(x, right), edge_at(x, left)) else { continue };
        assert!(least - OVERHANG <= y && y <= most + OVERHANG, "{rider:?} is off {least}..{most}");
    }
}

fn run_ragged_crowd(seed: u64) {
    println!("seed {seed}");
    let mut dice = Dice(seed);
    let (width, spacing) = (dice.pick(&[1.2, 1.5, 2.25, 4.0]), dice.pick(&[0.5, 1.0, 4.0]));
    let choices = dice.pick(&[2, 6, 11]);
    let [right, left] = [0.0, width].map(|y| {
        let mut stray = || 0.01 * dice.below(choices) as f64;
        (0..=40).map(|at| Point { x: spacing * f64::from(at), y: y + stray() }).collect::<Vec<_>>()
    });
    let outline = left.iter().zip(&right).map(|(&left, &right)| Section { left, right }).collect();
    let mut network =
        Network { paths: vec![CyclePath::with_defaults(outline)], ..Network::default() };
    network.add_light(&mut dice);
    run_crowd_while(&network, &mut dice, |junction, _| {
        let positions = junction.advance(0).unwrap().positions;
        positions.iter().for_each(|rider| check_on_paving(rider, &right, &left));
    });
}

#[test]
fn where_edges_stray_everyone_gets_through_unharmed_and_stays_on_the_path() {
    (0..20).for_each(run_ragged_crowd);
}

#[test]
#[ignore = "slow/hosts.sh runs this"]
fn on_many_more_roads_whose_edges_stray_everyone_stays_on_the_path_unharmed() {
    (20..200).for_each(run_ragged_crowd);
}
