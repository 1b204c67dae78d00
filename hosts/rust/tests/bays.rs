//! Compares how many riders a path gets through from a long queue, with and without a bay.

use std::{ops::Range, thread};
use stet_junction::*;
use support::dice::Dice;
use support::plans::{commuters, NOBODY};

/// How a path that runs east is put on the plan.
#[derive(Clone, Copy, Debug)]
enum Plan {
    Straight,
    /// Every section leans by this many meters for each one across.
    Slanted(f64),
    /// The path turns left from x = -7 to x = 3, with its middle at this radius.
    Bent(f64),
}

impl Plan {
    fn point(self, x: f64, y: f64) -> Point {
        match self {
            Plan::Slanted(slope) => Point { x: x + slope * y, y },
            Plan::Bent(radius) if x > -7.0 => {
                let (sin, cos) = ((x.min(3.0) + 7.0) / radius).sin_cos();
                let (arm, beyond) = (radius - y, (x - 3.0).max(0.0));
                Point { x: -7.0 + arm * sin + beyond * cos, y: radius - arm * cos + beyond * sin }
            }
            _ => Point { x, y },
        }
    }

    /// Each row has an x, and the y of the right edge and of the left edge.
    fn outline(self, rows: &[(f64, f64, f64)]) -> Vec<Section> {
        let section = |&(x, right, left): &(f64, f64, f64)| Section {
            left: self.point(x, left),
            right: self.point(x, right),
        };
        rows.iter().map(section).collect()
    }
}

/// A path that begins at `start`, and has a stop line at x = 0. The bay reaches back from there for
/// its length, and is gone at `end`.
#[derive(Clone, Copy, Debug)]
struct Layout {
    plan: Plan,
    path_width: f64,
    bay_width: f64,
    /// How much of the extra width is on the left, from 0 to 1.
    leftward: f64,
    start: f64,
    length: f64,
    end: f64,
    /// Tenths of a second, after 45 s of red.
    green: usize,
    mix: Mix,
}

impl Layout {
    fn path(self) -> CyclePath {
        let (half, extra) = (self.path_width / 2.0, self.bay_width - self.path_width);
        let narrow = |x| (x, -half, half);
        let wide = |x| (x, -half - extra * (1.0 - self.leftward), half + extra * self.leftward);
        let outline = self.plan.outline(&[
            narrow(self.start),
            narrow(-self.length - 0.5),
            wide(-self.length),
            wide(0.0),
            narrow(self.end),
            narrow(50.0),
        ]);
        let greens = vec![Green { start: 450, duration: self.green }];
        let signals = vec![Signal { stop_line: 3, cycle: 450 + self.green, greens }];
        CyclePath { outline, signals, priority: 0, mix: self.mix }
    }

    fn finished_after_ten_greens(self, seed: i64) -> usize {
        let mut junction = Junction::new(&[self.path()], seed).unwrap();
        junction.advance(10 * (450 + self.green) + 300).unwrap();
        junction.path_totals().unwrap()[0].finished
    }

    fn check_cost(self, seed: i64) {
        let with = self.finished_after_ten_greens(seed);
        let without = Layout { bay_width: self.path_width, ..self }.finished_after_ten_greens(seed);
        assert!(5 * with >= 4 * without, "{with} against {without}, for seed {seed} of {self:?}");
    }
}

const ABRUPT_BAY: Layout = Layout {
    plan: Plan::Straight,
    path_width: 2.0,
    bay_width: 6.0,
    leftward: 0.5,
    start: -80.0,
    length: 6.5,
    end: 0.5,
    green: 150,
    mix: commuters(3000.0),
};

#[test]
fn a_bay_that_ends_just_after_the_line_costs_at_most_a_fifth_of_the_riders() {
    (1..=4).for_each(|seed| ABRUPT_BAY.check_cost(seed));
}

#[test]
fn so_does_one_with_a_slanted_line_or_on_a_bend() {
    for plan in [Plan::Slanted(0.5), Plan::Slanted(-0.3), Plan::Bent(30.0)] {
        Layout { plan, start: -30.0, end: 3.0, ..ABRUPT_BAY }.check_cost(1);
    }
}

fn check_drawn_bays(seeds: Range<u64>) {
    let mixes = [
        ABRUPT_BAY.mix,
        Mix { ordinary: 3000.0, ..NOBODY },
        Mix { ordinary: 1200.0, electric: 1000.0, cargo: 800.0, in_pairs: 0.5 },
    ];
    let check = |seed| {
        let mut dice = Dice(seed);
        let path_width = dice.pick(&[1.0, 1.2, 1.5, 2.0, 2.0, 2.3, 2.5, 3.0, 4.0]);
        let layout = Layout {
            plan: Plan::Straight,
            path_width,
            bay_width: dice.pick(&[path_width + 0.5, path_width + 1.0, 5.0, 6.0, 6.0]),
            leftward: dice.pick(&[0.0, 0.5, 0.5, 1.0]),
            start: -45.0,
            length: dice.pick(&[3.0, 6.5, 12.0, 25.0]),
            end: dice.pick(&[0.01, 0.5, 3.0, 8.0, 16.0]),
            green: dice.pick(&[60, 150, 300]),
            mix: dice.pick(&mixes),
        };
        layout.check_cost(seed as i64);
    };
    thread::scope(|scope| seeds.for_each(|seed| _ = scope.spawn(move || check(seed))));
}

#[test]
fn no_bay_of_up_to_six_meters_costs_more_than_a_fifth_of_the_riders() {
    check_drawn_bays(0..5);
}

#[test]
#[ignore = "slow/hosts.sh runs this"]
fn nor_do_many_more() {
    check_drawn_bays(5..48);
}

#[test]
fn an_endless_queue_leaves_nobody_behind_in_a_bay() {
    for (path_width, end, green) in [(2.0, 0.5, 150), (2.0, 8.0, 60), (3.5, 8.0, 60)] {
        for leftward in [0.5, 1.0] {
            let layout = Layout { path_width, end, green, leftward, start: -30.0, ..ABRUPT_BAY };
            let mut junction = Junction::new(&[layout.path()], 1).unwrap();
            let queued = junction.advance(2 * (450 + green) + 449).unwrap().positions;

            // That's a minute of green, which is some three times what the bay takes to empty.
            let later = junction.advance(600 / green * (450 + green)).unwrap().positions;
            for rider in queued.iter().filter(|rider| rider.x > -layout.length) {
                let is_left = later.iter().any(|seen| seen.rider == rider.rider);
                assert!(!is_left, "{rider:?} is left behind in {layout:?}");
            }
        }
    }
}
