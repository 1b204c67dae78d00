//! Runs mixes through a fork and a join, for long enough to count who goes where.

use std::collections::BTreeMap;
use stet_junction::*;
use support::plans::{commuters, quarter_turn, Bend};

/// A path that runs east, with a stop line at x = 0 in a cycle of a minute, and a branch to the
/// south at x = 2.
#[derive(Clone, Copy)]
struct Fork {
    width: f64,
    /// How wide the last 6.5 m before the line are.
    bay_width: f64,
    green_from: usize,
    per_hour: f64,
    share: f64,
}

const RUSH_HOUR: Fork =
    Fork { width: 2.0, bay_width: 2.0, green_from: 300, per_hour: 900.0, share: 0.5 };

fn across(x: f64, width: f64) -> Section {
    Section { left: Point { x, y: width / 2.0 }, right: Point { x, y: -width / 2.0 } }
}

fn light(stop_line: usize, green_from: usize) -> Signal {
    let greens = vec![Green { start: green_from, duration: 600 - green_from }];
    Signal { stop_line, cycle: 600, greens }
}

impl Fork {
    fn paths(self) -> Vec<CyclePath> {
        let Fork { width, bay_width, .. } = self;
        let rows = [
            (-80.0, width),
            (-7.0, width),
            (-6.5, bay_width),
            (0.0, bay_width),
            (2.0, width),
            (50.0, width),
        ];
        let main = CyclePath {
            outline: rows.map(|(x, width)| across(x, width)).into(),
            signals: vec![light(3, self.green_from)],
            priority: 0,
            mix: commuters(self.per_hour),
        };
        vec![main, CyclePath::with_defaults(quarter_turn(2.0, width, 4.0, -45.0))]
    }

    fn start(self) -> Junction {
        let branch = Branch { path: 1, off: 0, section: 4, share: self.share };
        Junction::with_links(&self.paths(), &[branch], &[], 1).unwrap()
    }

    fn finished_after_ten_greens(self) -> usize {
        let mut junction = Fork { green_from: 450, per_hour: 4000.0, ..self }.start();
        junction.advance(6300).unwrap();
        junction.path_totals().unwrap().iter().map(|totals| totals.finished).sum()
    }
}

/// Returns the bike and the last path of each rider who finishes in 20 minutes.
fn finishers(junction: &mut Junction) -> BTreeMap<usize, (Bike, usize)> {
    let mut seen = BTreeMap::new();
    for _ in 0..1200 {
        let positions = junction.advance(10).unwrap().positions;
        seen.extend(positions.iter().map(|rider| (rider.rider, (rider.bike, rider.path))));
    }
    junction.advance(0).unwrap().positions.iter().for_each(|rider| _ = seen.remove(&rider.rider));
    seen
}

#[test]
fn a_fork_takes_the_same_riders_as_one_path_and_sends_them_by_its_share() {
    let mut junction = RUSH_HOUR.start();
    let riders = finishers(&mut junction);
    let totals = junction.path_totals().unwrap();
    assert_eq!(totals.iter().map(|path| path.riding + path.finished).sum::<usize>(), 305);
    assert_eq!((totals[0].outside, totals[1].outside), (0, 0));
    assert!((35..=65).contains(&(100 * totals[1].finished / riders.len())), "{totals:?}");

    let unlinked = finishers(&mut Junction::new(&RUSH_HOUR.paths()[..1], 1).unwrap());
    assert!(riders.iter().all(|(id, own)| unlinked.get(id).is_none_or(|other| other.0 == own.0)));
    for changed in [Fork { green_from: 200, ..RUSH_HOUR }, Fork { width: 3.0, ..RUSH_HOUR }] {
        let others = finishers(&mut changed.start());
        assert!(riders.iter().filter(|(id, _)| others.contains_key(id)).count() > 280);
        assert!(riders.iter().all(|(id, own)| others.get(id).is_none_or(|other| other == own)));
    }
}

#[test]
fn with_a_share_of_0_nobody_turns_and_with_1_everybody_does() {
    for (share, path) in [(0.0, 0), (1.0, 1)] {
        let riders = finishers(&mut Fork { share, ..RUSH_HOUR }.start());
        assert!(riders.len() > 280 && riders.values().all(|rider| rider.1 == path));
    }
}

#[test]
fn companions_from_a_mix_share_a_route() {
    let mut paths = RUSH_HOUR.paths();
    paths[0].mix.in_pairs = 1.0;
    let branch = Branch { path: 1, off: 0, section: 4, share: 0.5 };
    let riders = finishers(&mut Junction::with_links(&paths, &[branch], &[], 1).unwrap());
    assert!(riders
        .iter()
        .all(|(id, own)| riders.get(&(id ^ 1)).is_none_or(|mate| mate.1 == own.1)));
    assert!([0, 1]
        .iter()
        .all(|path| riders.values().filter(|rider| rider.1 == *path).count() > 80));
}

/// README.md quotes these.
#[test]
#[ignore = "slow/hosts.sh runs this"]
fn a_branch_costs_a_wide_path_more_of_its_flow() {
    let flows = [2.0, 4.0].map(|width| {
        [0.0, 0.1, 0.5].map(|share| {
            Fork { width, bay_width: width, share, ..RUSH_HOUR }.finished_after_ten_greens()
        })
    });
    assert_eq!(flows, [[211, 200, 202], [482, 416, 314]]);
}

#[test]
fn a_bay_before_a_fork_costs_at_most_a_fifth_of_the_riders() {
    for share in [0.1, 0.5] {
        let without = Fork { share, ..RUSH_HOUR }.finished_after_ten_greens();
        for bay_width in [3.0, 6.0] {
            let with = Fork { share, bay_width, ..RUSH_HOUR }.finished_after_ten_greens();
            assert!(
                5 * with >= 4 * without,
                "{with} against {without}, at {bay_width} m and {share}"
            );
        }
    }
}

#[test]
fn two_endless_queues_that_join_before_a_light_both_get_through() {
    let mut turn = Bend::off_axis(2.0, 2.0, 4.0, false).sections();
    turn.insert(0, across(-20.0, 2.0));
    let southward = [20.0, -5.0, -9.0, -30.0]
        .map(|y| Section { left: Point { x: 8.0, y }, right: Point { x: 6.0, y } });
    for (priority, green_from) in [(0, 550), (2, 550), (0, 400), (2, 400)] {
        let mix = commuters(2000.0);
        let paths = [
            CyclePath {
                outline: southward.to_vec(),
                signals: vec![light(2, green_from)],
                priority: 1,
                mix,
            },
            CyclePath { outline: turn.clone(), signals: vec![], priority, mix },
        ];
        let join = Join { path: 1, onto: 0, section: 1 };
        let mut junction = Junction::with_links(&paths, &[], &[join], 1).unwrap();
        junction.advance(12_300).unwrap();
        let totals = &junction.path_totals().unwrap()[0];
        let share = totals.turned_on as f64 / totals.finished as f64;
        assert!((0.1..0.9).contains(&share), "{totals:?} at {priority} and {green_from}");
    }
}
