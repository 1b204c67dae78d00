//! Compares a road that's drawn whole with the same road drawn as two linked paths.

use stet_junction::*;
use support::{dice::Dice, networks::Network, plans::*};

#[derive(Clone, Copy, Debug)]
pub enum Link {
    Join,
    Branch,
}

/// Ends a path that has no links at one of its sections, and has a new path carry on from there.
pub fn cut(mut network: Network, path: usize, section: usize, link: Link) -> Network {
    let new = network.paths.len();
    let first = &mut network.paths[path];
    let mut rest = CyclePath::with_defaults(first.outline[section..].to_vec());
    rest.priority = first.priority;
    rest.signals = first.signals.extract_if(.., |signal| signal.stop_line > section).collect();
    rest.signals.iter_mut().for_each(|signal| signal.stop_line -= section);
    first.outline.truncate(section + 1);
    network.paths.push(rest);
    match link {
        Link::Join => network.joins.push(Join { path, onto: new, section: 0 }),
        Link::Branch => network.branches.push(Branch { path: new, off: path, section, share: 1.0 }),
    }
    network
}

/// A track crosses the road 10 m before its light. The road's section 1 is at this x.
fn road_and_track(x: f64) -> Network {
    unlinked(&[
        path(along_axis(&[-60.0, x, 0.0, 30.0], 2.0), light(2, 45, 60), 800.0),
        CyclePath { priority: -1, ..path(northward(-10.0, &[-40.0, 40.0]), None, 400.0) },
    ])
}

fn crossings(network: &Network) -> Vec<(usize, usize)> {
    network.build(1).unwrap().crossing_totals().unwrap().iter().map(|found| found.paths).collect()
}

#[test]
fn a_road_that_is_cut_on_a_crossing_has_about_as_many_missed_greens() {
    let whole = road_and_track(-10.0).missed_greens(1..=10);
    for link in [Link::Join, Link::Branch] {
        let missed = cut(road_and_track(-10.0), 0, 1, link).missed_greens(1..=10);
        assert!(is_within(20, missed, whole), "{missed} against {whole}, with a {link:?}");
    }
}

#[test]
fn each_half_of_a_road_only_crosses_what_its_outline_does() {
    for link in [Link::Join, Link::Branch] {
        let cut_at = |x| crossings(&cut(road_and_track(x), 0, 1, link));
        assert_eq!(cut_at(-8.0), [(0, 1)]);
        assert_eq!(cut_at(-10.0), [(0, 1), (1, 2)]);
        assert_eq!(cut_at(-12.0), [(1, 2)]);
    }
}

/// Cuts a road on or near a crossing, and perhaps the track that crosses it too.
fn check_drawn_cut(dice: &mut Dice) {
    let (width, x) = (dice.pick(&[1.2, 2.0, 3.0]), -13.0 + 0.5 * dice.below(13) as f64);
    let road = path(along_axis(&[-40.0, x, 0.0, 20.0], width), light(2, 45, 60), 700.0 * width);
    let mut track =
        path(northward(-10.0, &[-30.0, dice.pick(&[-2.0, 0.0, 0.4]), 20.0]), None, 500.0);
    let slant = dice.pick(&[0.0, 0.0, 0.5, -0.5]);
    for Section { left, right } in &mut track.outline {
        left.x += slant * left.y;
        right.x += slant * right.y;
    }
    track.priority = dice.pick(&[-1, -1, 0, 1]);

    let whole = unlinked(&[road, track]);
    let mut in_parts = whole.clone();
    for &path in dice.pick(&[&[0][..], &[1], &[0, 1]]) {
        in_parts = cut(in_parts, path, 1, dice.pick(&[Link::Join, Link::Branch]));
        assert!(!crossings(&in_parts).contains(&(path, in_parts.paths.len() - 1)));
    }
    let [expected, found] = [whole, in_parts].map(|network| network.finished(1..=2));
    assert!(is_within(3, found, expected), "{found} against {expected}");
}

#[test]
fn however_two_paths_are_cut_about_as_many_riders_get_through() {
    for_each_seed(0..10, check_drawn_cut);
}

#[test]
#[ignore = "slow/hosts.sh runs this"]
fn about_as_many_riders_get_through_for_many_more_cuts() {
    for_each_seed(10..60, check_drawn_cut);
}

#[test]
fn a_bay_whose_way_out_is_to_one_side_gets_as_many_through_wherever_it_is_cut() {
    let way_in = [(-35.0, -1.0, 1.0), (-7.0, -1.0, 1.0)];
    let bay = [(-6.5, -2.0, 2.0), (0.0, -2.0, 2.0), (1.5, -2.0, 1.0)];
    let outline = eastward(&[&way_in[..], &bay, &[(3.0, -2.0, 0.0), (20.0, -2.0, 0.0)]].concat());
    let whole = unlinked(&[path(outline, light(3, 45, 60), 3000.0)]);
    let expected = whole.finished(1..=4);
    let cuts = [Link::Branch, Link::Join].into_iter().cycle().zip(1..=5);
    let mut found: Vec<_> =
        cuts.map(|(link, section)| cut(whole.clone(), 0, section, link).finished(1..=4)).collect();
    let in_parts = (0..5).fold(whole, |network, path| cut(network, path, 1, Link::Join));
    found.push(in_parts.finished(1..=4));
    assert!(found.iter().all(|&own| is_within(3, own, expected)), "{found:?} against {expected}");
}
