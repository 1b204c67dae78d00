//! Runs mixes through a fork and a join, for long enough to count who goes where.

use std::collections::BTreeMap;
use stet_junction::*;
use support::bay::{Bay, Turn, PLAIN};
use support::plans::*;

/// A path that forks 2 m after its stop line, and has an endless queue.
const fn fork(share: f64) -> Bay {
    let turn = Turn { at: 2.0, radius: 4.0, pieces: 6, share: Some(share) };
    Bay { bay_end: 2.0, mix: commuters(4000.0), ..PLAIN }.with_turn(turn)
}

/// The same, with few enough riders and a long enough green that its queue clears.
const fn rush_hour(share: f64) -> Bay {
    Bay { red: 300, green: 300, mix: commuters(900.0), ..fork(share) }
}

fn start(bay: Bay) -> Junction {
    bay.network().build(1).unwrap()
}

/// Returns the bike and the last path of each rider who finishes in 20 minutes.
fn finishers(junction: &mut Junction) -> BTreeMap<usize, (Bike, usize)> {
    let mut seen = BTreeMap::new();
    for _ in 0..1200 {
        let positions = junction.advance(10).unwrap().positions;
        seen.extend(positions.iter().map(|rider| (rider.rider, (rider.bike, rider.path))));
    }
    junction.advance(0).unwrap().positions.iter().for_each(|rider| _ = seen.remove(&rider.rider));
    seen
}

#[test]
fn a_fork_takes_the_same_riders_as_one_path_and_sends_them_by_its_share() {
    let usual = rush_hour(0.5);
    let mut junction = start(usual);
    let riders = finishers(&mut junction);
    let totals = junction.path_totals().unwrap();
    assert_eq!(totals.iter().map(|path| path.riding + path.finished).sum::<usize>(), 305);
    assert_eq!((totals[0].outside, totals[1].outside), (0, 0));
    assert!((35..=65).contains(&(100 * totals[1].finished / riders.len())), "{totals:?}");

    let unlinked = finishers(&mut Junction::new(&usual.network().paths[..1], 1).unwrap());
    assert!(riders.iter().all(|(id, own)| unlinked.get(id).is_none_or(|other| other.0 == own.0)));
    for changed in [Bay { red: 200, green: 400, ..usual }, Bay { path_width: 3.0, ..usual }] {
        let others = finishers(&mut start(changed));
        assert!(riders.iter().filter(|(id, _)| others.contains_key(id)).count() > 280);
        assert!(riders.iter().all(|(id, own)| others.get(id).is_none_or(|other| other == own)));
    }
}

#[test]
fn with_a_share_of_0_nobody_turns_and_with_1_everybody_does() {
    for (share, path) in [(0.0, 0), (1.0, 1)] {
        let riders = finishers(&mut start(rush_hour(share)));
        assert!(riders.len() > 280 && riders.values().all(|rider| rider.1 == path));
    }
}

#[test]
fn companions_from_a_mix_share_a_route() {
    let mut bay = rush_hour(0.5);
    bay.mix.in_pairs = 1.0;
    let riders = finishers(&mut start(bay));
    assert!(riders
        .iter()
        .all(|(id, own)| riders.get(&(id ^ 1)).is_none_or(|mate| mate.1 == own.1)));
    assert!([0, 1]
        .iter()
        .all(|path| riders.values().filter(|rider| rider.1 == *path).count() > 80));
}

/// README.md's warnings about forks go by these.
#[test]
#[ignore = "slow/hosts.sh runs this"]
fn a_branch_costs_a_wide_path_more_of_its_flow() {
    let flows = [2.0, 4.0].map(|width| {
        [0.0, 0.1, 0.5].map(|share| {
            Bay { path_width: width, bay_width: width, ..fork(share) }.network().finished(1..=1)
        })
    });
    assert_eq!(flows, [[211, 200, 202], [482, 416, 314]]);
}

#[test]
fn a_bay_before_a_fork_costs_at_most_a_fifth_of_the_riders() {
    for share in [0.1, 0.5] {
        fork(share).check_cost_at(&[3.0, 6.0], 1..=1);
    }
}

#[test]
fn two_endless_queues_that_join_before_a_light_both_get_through() {
    let turn =
        [along_axis(&[-20.0], 2.0), Bend::off_axis(2.0, 2.0, 4.0, false).sections()].concat();
    let southward = [20.0, -5.0, -9.0, -30.0]
        .map(|y| Section { left: Point { x: 8.0, y }, right: Point { x: 6.0, y } });
    for (priority, green_from) in [(0, 55), (2, 55), (0, 40), (2, 40)] {
        let paths = [
            CyclePath { priority: 1, ..path(southward.to_vec(), light(2, green_from, 60), 2000.0) },
            CyclePath { priority, ..path(turn.clone(), None, 2000.0) },
        ];
        let join = Join { path: 1, onto: 0, section: 1 };
        let mut junction = Junction::with_links(&paths, &[], &[join], 1).unwrap();
        junction.advance(12_300).unwrap();
        let totals = &junction.path_totals().unwrap()[0];
        let share = totals.turned_on as f64 / totals.finished as f64;
        assert!((0.1..0.9).contains(&share), "{totals:?} at {priority} and {green_from}");
    }
}
