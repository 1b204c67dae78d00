//! The parts that the tests draw their layouts from.

use crate::{dice::Dice, networks::Network};
use std::thread;
use stet_junction::*;

/// Each row has an x, and the y of the right edge and of the left edge there.
pub fn eastward(rows: &[(f64, f64, f64)]) -> Vec<Section> {
    let section =
        |&(x, right, left)| Section { left: Point { x, y: left }, right: Point { x, y: right } };
    rows.iter().map(section).collect()
}

pub fn along_axis(xs: &[f64], width: f64) -> Vec<Section> {
    xs.iter().flat_map(|&x| eastward(&[(x, -width / 2.0, width / 2.0)])).collect()
}

/// A light that's green between these seconds of each minute.
pub fn light(stop_line: usize, from: usize, until: usize) -> Option<Signal> {
    let greens = vec![Green { start: 10 * from, duration: 10 * (until - from) }];
    Some(Signal { stop_line, cycle: 600, greens })
}

pub fn path(outline: Vec<Section>, light: Option<Signal>, per_hour: f64) -> CyclePath {
    let (ordinary, electric, cargo) = (0.65 * per_hour, 0.3 * per_hour, 0.05 * per_hour);
    let mix = Mix { ordinary, electric, cargo, in_pairs: 0.2 };
    CyclePath { outline, signals: light.into_iter().collect(), priority: 0, mix }
}

/// A path that's 2 m wide, with a section at each y.
pub fn northward(x: f64, ys: &[f64]) -> Vec<Section> {
    let section = |&y| Section { left: Point { x: x - 1.0, y }, right: Point { x: x + 1.0, y } };
    ys.iter().map(section).collect()
}

/// A quarter turn off the x axis in six pieces, which runs on to some y. That says which way it
/// turns. The radius is that of its inside edge.
pub fn quarter_turn(x: f64, width: f64, radius: f64, end: f64) -> Vec<Section> {
    let edge = |piece: u8, arm: f64| {
        let (sin, cos) = f64::from(15 * piece.min(6)).to_radians().sin_cos();
        let y = if piece > 6 { end } else { end.signum() * (width / 2.0 + radius - arm * cos) };
        Point { x: x + arm * sin, y }
    };
    let (left, right) = if end > 0.0 { (radius, radius + width) } else { (radius + width, radius) };
    (0..=7).map(|piece| Section { left: edge(piece, left), right: edge(piece, right) }).collect()
}

pub fn unlinked(paths: &[CyclePath]) -> Network {
    Network { paths: paths.to_vec(), ..Network::default() }
}

impl Network {
    fn sum(&self, seeds: i64, seconds: usize, figure: fn(&PathTotals) -> usize) -> usize {
        let run = |seed| {
            let mut junction = self.build(seed).unwrap();
            junction.advance(10 * seconds).unwrap();
            junction.path_totals().unwrap().iter().map(figure).sum::<usize>()
        };
        thread::scope(|scope| {
            let runs: Vec<_> = (1..=seeds).map(|seed| scope.spawn(move || run(seed))).collect();
            runs.into_iter().map(|run| run.join().unwrap()).sum()
        })
    }

    /// Those who get through ten greens, summed over this many seeds.
    pub fn finished(&self, seeds: i64) -> usize {
        self.sum(seeds, 630, |totals| totals.finished)
    }

    /// Those of half an hour, summed over this many seeds.
    pub fn missed_greens(&self, seeds: i64) -> usize {
        self.sum(seeds, 1800, |totals| totals.missed_greens)
    }
}

pub fn is_within(percent: usize, figure: usize, of: usize) -> bool {
    100 * figure.abs_diff(of) <= percent * of
}

/// Checks a drawn case for each seed. One that fails has its seed in the name of its thread.
pub fn for_each_seed(seeds: impl Iterator<Item = u64>, check: fn(&mut Dice)) {
    thread::scope(|scope| {
        for seed in seeds {
            let named = thread::Builder::new().name(format!("seed {seed}"));
            named.spawn_scoped(scope, move || check(&mut Dice(seed))).unwrap();
        }
    });
}
