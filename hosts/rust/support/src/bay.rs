//! Describes a path with a bay before its light, and measures what the bay costs.

use crate::{networks::Network, plans::*};
use std::{ops::RangeInclusive, thread};
use stet_junction::*;

/// A path that runs east to a stop line at x = 0, with a bay before the line.
#[derive(Clone, Copy, Debug)]
pub struct Bay {
    pub path_width: f64,
    pub bay_width: f64,
    /// How much of the extra width is on the left, from 0 to 1.
    pub leftward: f64,
    /// The y of the middle of the way in, and how much farther left the way out is.
    pub middle: f64,
    pub way_out_shift: f64,
    /// The x where the path begins, where its bay does, where that's gone again, and where it ends.
    pub start: f64,
    pub bay_start: f64,
    pub bay_end: f64,
    pub end: f64,
    pub turn: Option<Turn>,
    pub plan: Plan,
    /// Tenths of a second. Each cycle begins with the red.
    pub red: usize,
    pub green: usize,
    pub mix: Mix,
}

/// A 2 m path with an endless queue, and as yet no extra width.
pub const PLAIN: Bay = Bay {
    path_width: 2.0,
    bay_width: 2.0,
    leftward: 0.5,
    middle: 0.0,
    way_out_shift: 0.0,
    start: -80.0,
    bay_start: -6.5,
    bay_end: 0.5,
    end: 50.0,
    turn: None,
    plan: Plan::Straight,
    red: 450,
    green: 150,
    mix: commuters(3000.0),
};

/// A turn to the right, which narrows to the path's width as it goes.
#[derive(Clone, Copy, Debug)]
pub struct Turn {
    /// The x where it leaves.
    pub at: f64,
    /// The radius of its inside edge, and how many pieces of 15 degrees it has.
    pub radius: f64,
    pub pieces: u8,
    /// The part of the riders who turn. If it's none, there's only one path, which takes the turn.
    pub share: Option<f64>,
}

/// How paths that are described as running east are put on the plan.
#[derive(Clone, Copy, Debug, PartialEq)]
pub enum Plan {
    Straight,
    /// They're mirrored in y = 0, so that a turn is to the left.
    Mirrored,
    /// Every section leans by this many meters for each one across.
    Slanted(f64),
    /// They turn left from x = -7 to x = 3, with their middle at this radius.
    Bent(f64),
}

impl Plan {
    fn point(self, Point { x, y }: Point) -> Point {
        match self {
            Plan::Mirrored => Point { x, y: -y },
            Plan::Slanted(slope) => Point { x: x + slope * y, y },
            Plan::Bent(radius) if x > -7.0 => {
                let (sin, cos) = ((x.min(3.0) + 7.0) / radius).sin_cos();
                let (arm, beyond) = (radius - y, (x - 3.0).max(0.0));
                Point { x: -7.0 + arm * sin + beyond * cos, y: radius - arm * cos + beyond * sin }
            }
            _ => Point { x, y },
        }
    }

    fn place(self, outline: Vec<Section>) -> Vec<Section> {
        let placed = |Section { left, right }| {
            let (left, right) = if self == Plan::Mirrored { (right, left) } else { (left, right) };
            Section { left: self.point(left), right: self.point(right) }
        };
        outline.into_iter().map(placed).collect()
    }
}

impl Bay {
    pub const fn with_turn(self, turn: Turn) -> Bay {
        Bay { turn: Some(turn), ..self }
    }

    /// Returns an x, and the y of the right edge and of the left edge there.
    fn row_at(self, x: f64) -> (f64, f64, f64) {
        let gone = (x / self.bay_end).clamp(0.0, 1.0);
        let part = if x < self.bay_start { 0.0 } else { 1.0 - gone };
        let (half, extra) = (self.path_width / 2.0, part * (self.bay_width - self.path_width));
        let middle = self.middle + gone * self.way_out_shift;
        (x, middle - half - extra * (1.0 - self.leftward), middle + half + extra * self.leftward)
    }

    /// After a quarter turn, it runs on to y = -45.
    fn outline_of(self, Turn { at, radius, pieces, .. }: Turn) -> Vec<Section> {
        let (_, right, left) = self.row_at(at);
        let center = Point { x: at, y: right - radius };
        let widths = [left - right, self.path_width];
        let bend = Bend { center, is_left: false, radius, widths, pieces };
        self.plan.place(bend.running_on(45.0 + center.y))
    }

    pub fn network(self) -> Network {
        let Bay { start, bay_start, bay_end, end, red, green, mix, .. } = self;
        let mut xs = vec![start, bay_start - 0.5, bay_start, 0.0, bay_end, end];
        xs.extend(self.turn.map(|turn| turn.at));
        xs.sort_by(f64::total_cmp);
        xs.dedup();
        let section_at = |at| xs.partition_point(|&x| x < at);
        let rows: Vec<_> = xs.iter().map(|&x| self.row_at(x)).collect();
        let greens = vec![Green { start: red, duration: green }];
        let signals = vec![Signal { stop_line: section_at(0.0), cycle: red + green, greens }];
        let outline = self.plan.place(eastward(&rows));
        let mut network = unlinked(&[CyclePath { outline, signals, priority: 0, mix }]);

        let Some(turn) = self.turn else { return network };
        let section = section_at(turn.at);
        if let Some(share) = turn.share {
            network.paths.push(CyclePath::with_defaults(self.outline_of(turn)));
            network.branches.push(Branch { path: 1, off: 0, section, share });
        } else {
            network.paths[0].outline.splice(section.., self.outline_of(turn));
        }
        network
    }

    /// Checks that the bay costs no more than a fifth of the riders, summed over some seeds.
    pub fn check_cost(self, seeds: RangeInclusive<i64>) {
        self.check_cost_at(&[self.bay_width], seeds);
    }

    /// Does that for a bay of each of these widths, and returns how many get through with none.
    pub fn check_cost_at(self, widths: &[f64], seeds: RangeInclusive<i64>) -> usize {
        let count = |bay_width| Bay { bay_width, ..self }.network().finished(seeds.clone());
        let (with, without) = thread::scope(|scope| {
            let runs: Vec<_> = widths.iter().map(|&own| scope.spawn(move || count(own))).collect();
            let without = count(self.path_width);
            (runs.into_iter().map(|run| run.join().unwrap()).collect::<Vec<_>>(), without)
        });
        assert!(
            with.iter().all(|count| 5 * count >= 4 * without),
            "{with:?} against {without}, for bays of {widths:?} m and seeds {seeds:?} in {self:?}"
        );
        without
    }
}
