//! Pins the figures of layouts where a small change in the drawing makes a large one in the answer.

use stet_junction::*;
use support::{networks::Network, plans::*};

/// Returns how many riders have finished on each path, and how many greens have been missed.
fn figures(network: &Network, seconds: usize) -> (Vec<usize>, usize) {
    let mut junction = network.build(1).unwrap();
    let missed = junction.advance(10 * seconds).unwrap().missed_greens.len();
    (junction.path_totals().unwrap().iter().map(|totals| totals.finished).collect(), missed)
}

#[test]
fn an_earlier_light_that_is_always_green_hides_the_missed_greens_of_the_next() {
    let mut road =
        unlinked(&[path(along_axis(&[-60.0, -8.0, 0.0, 30.0], 2.0), light(2, 45, 60), 1400.0)]);
    assert_eq!(figures(&road, 1800), (vec![625], 441));

    road.paths[0].signals.splice(..0, light(1, 0, 60));
    assert_eq!(figures(&road, 1800), (vec![625], 7));
}

#[test]
fn the_halves_of_a_two_way_track_become_a_crossing_if_they_overlap_by_over_4_cm() {
    for (overlap, blockages, finished) in [(0.04, vec![], [306, 250]), (0.05, vec![0], [306, 63])] {
        let (near, far) = (overlap / 2.0, 2.0 - overlap / 2.0);
        let east = eastward(&[(-60.0, -far, near), (60.0, -far, near)]);
        let west = eastward(&[(60.0, far, -near), (-60.0, far, -near)]);
        let track = unlinked(&[path(east, None, 600.0), path(west, None, 600.0)]);
        let mut junction = track.build(1).unwrap();
        junction.advance(18_000).unwrap();

        let (paths, crossings) = (junction.path_totals(), junction.crossing_totals());
        let found: Vec<_> = crossings.unwrap().iter().map(|totals| totals.blockages).collect();
        assert_eq!(found, blockages, "at {overlap} m");
        let found: Vec<_> = paths.unwrap().iter().map(|totals| totals.finished).collect();
        assert_eq!(found, finished, "at {overlap} m");
    }
}

#[test]
fn a_road_that_loses_its_priority_at_a_link_on_a_crossing_misses_many_more_greens() {
    let mut network = unlinked(&[
        path(along_axis(&[-60.0, -10.0], 2.0), None, 800.0),
        CyclePath { priority: -1, ..path(northward(-10.0, &[-40.0, 40.0]), None, 400.0) },
        path(along_axis(&[-10.0, 0.0, 30.0], 2.0), light(1, 45, 60), 0.0),
    ]);
    network.joins.push(Join { path: 0, onto: 2, section: 0 });
    assert_eq!(figures(&network, 600), (vec![0, 61, 127], 1));

    network.paths[2].priority = -2;
    assert_eq!(figures(&network, 600), (vec![0, 57, 103], 134));
}
