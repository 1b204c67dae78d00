//! The parts that the tests draw their layouts from.

use crate::{dice::Dice, networks::Network};
use std::{ops::RangeInclusive, thread};
use stet_junction::*;

/// Each row has an x, and the y of the right edge and of the left edge there.
pub fn eastward(rows: &[(f64, f64, f64)]) -> Vec<Section> {
    let section =
        |&(x, right, left)| Section { left: Point { x, y: left }, right: Point { x, y: right } };
    rows.iter().map(section).collect()
}

pub fn along_axis(xs: &[f64], width: f64) -> Vec<Section> {
    xs.iter().flat_map(|&x| eastward(&[(x, -width / 2.0, width / 2.0)])).collect()
}

/// A light that's green between these seconds of each minute.
pub fn light(stop_line: usize, from: usize, until: usize) -> Option<Signal> {
    let greens = vec![Green { start: 10 * from, duration: 10 * (until - from) }];
    Some(Signal { stop_line, cycle: 600, greens })
}

pub const NOBODY: Mix = Mix { ordinary: 0.0, electric: 0.0, cargo: 0.0, in_pairs: 0.0 };

/// Each of these is enough for an endless queue.
pub const ORDINARY_BIKES: Mix = Mix { ordinary: 3000.0, ..NOBODY };
pub const MANY_CARGO_BIKES: Mix =
    Mix { ordinary: 1200.0, electric: 1000.0, cargo: 800.0, in_pairs: 0.5 };

/// What README.md calls a mix of this many.
pub const fn commuters(per_hour: f64) -> Mix {
    let (ordinary, electric, cargo) = (0.65 * per_hour, 0.3 * per_hour, 0.05 * per_hour);
    Mix { ordinary, electric, cargo, in_pairs: 0.2 }
}

pub fn path(outline: Vec<Section>, light: Option<Signal>, per_hour: f64) -> CyclePath {
    CyclePath {
        outline,
        signals: light.into_iter().collect(),
        priority: 0,
        mix: commuters(per_hour),
    }
}

/// A path that's 2 m wide, with a section at each y.
pub fn northward(x: f64, ys: &[f64]) -> Vec<Section> {
    let section = |&y| Section { left: Point { x: x - 1.0, y }, right: Point { x: x + 1.0, y } };
    ys.iter().map(section).collect()
}

/// A bend that riders come into heading east.
#[derive(Clone, Copy)]
pub struct Bend {
    pub center: Point,
    pub is_left: bool,
    /// The radius of its inside edge.
    pub radius: f64,
    /// It narrows or widens evenly from the first of these to the second.
    pub widths: [f64; 2],
    /// Each turns by 15 degrees.
    pub pieces: u8,
}

impl Bend {
    /// A quarter turn, off a path that runs along the x axis as far as this x.
    pub fn off_axis(x: f64, width: f64, radius: f64, is_left: bool) -> Bend {
        let y = (width / 2.0 + radius) * if is_left { 1.0 } else { -1.0 };
        Bend { center: Point { x, y }, is_left, radius, widths: [width; 2], pieces: 6 }
    }

    /// Returns the section after some pieces, moved straight on by a distance.
    pub fn section(self, piece: u8, beyond: f64) -> Section {
        let Bend { center, is_left, radius, widths: [first, last], pieces } = self;
        let width = first + f64::from(piece) / f64::from(pieces) * (last - first);
        let (sin, cos) = (15.0 * f64::from(piece)).to_radians().sin_cos();
        let side = if is_left { 1.0 } else { -1.0 };
        let [inside, outside] = [radius, radius + width].map(|arm| Point {
            x: center.x + arm * sin + beyond * cos,
            y: center.y - side * arm * cos + side * beyond * sin,
        });
        let (left, right) = if is_left { (inside, outside) } else { (outside, inside) };
        Section { left, right }
    }

    pub fn sections(self) -> Vec<Section> {
        (0..=self.pieces).map(|piece| self.section(piece, 0.0)).collect()
    }

    /// Returns the bend, and a straight of some length after it.
    pub fn running_on(self, length: f64) -> Vec<Section> {
        [self.sections(), vec![self.section(self.pieces, length)]].concat()
    }
}

/// A quarter turn off the x axis, which runs on to some y. That says which way it turns.
pub fn quarter_turn(x: f64, width: f64, radius: f64, end: f64) -> Vec<Section> {
    let bend = Bend::off_axis(x, width, radius, end > 0.0);
    bend.running_on((end - bend.center.y).abs())
}

pub fn unlinked(paths: &[CyclePath]) -> Network {
    Network { paths: paths.to_vec(), ..Network::default() }
}

impl Network {
    fn sum(
        &self,
        seeds: RangeInclusive<i64>,
        tenths: usize,
        figure: fn(&PathTotals) -> usize,
    ) -> usize {
        let run = |seed| {
            let mut junction = self.build(seed).unwrap();
            junction.advance(tenths).unwrap();
            junction.path_totals().unwrap().iter().map(figure).sum::<usize>()
        };
        thread::scope(|scope| {
            let runs: Vec<_> = seeds.map(|seed| scope.spawn(move || run(seed))).collect();
            runs.into_iter().map(|run| run.join().unwrap()).sum()
        })
    }

    /// Those who get through ten greens of the first light, summed over some seeds. The last of them
    /// get 30 s to ride off.
    pub fn finished(&self, seeds: RangeInclusive<i64>) -> usize {
        let light = self.paths.iter().find_map(|path| path.signals.first()).unwrap();
        self.sum(seeds, 10 * light.cycle + 300, |totals| totals.finished)
    }

    /// Those of half an hour, summed over some seeds.
    pub fn missed_greens(&self, seeds: RangeInclusive<i64>) -> usize {
        self.sum(seeds, 18_000, |totals| totals.missed_greens)
    }
}

pub fn is_within(percent: usize, figure: usize, of: usize) -> bool {
    100 * figure.abs_diff(of) <= percent * of
}

/// Checks a drawn case for each seed. One that fails has its seed in the name of its thread.
pub fn for_each_seed(seeds: impl Iterator<Item = u64>, check: fn(&mut Dice)) {
    thread::scope(|scope| {
        for seed in seeds {
            let named = thread::Builder::new().name(format!("seed {seed}"));
            named.spawn_scoped(scope, move || check(&mut Dice(seed))).unwrap();
        }
    });
}
