//! Checks what has to hold of every crowd, whatever its paths.

use crate::{calm::Stands, collisions, tally::Tally};
use stet_junction::*;

pub fn has_riders(junction: &Junction) -> bool {
    junction.path_totals().unwrap().iter().any(|totals| totals.outside + totals.riding > 0)
}

/// Sees that riders keep moving, that nobody shakes, and that every blockage is reported.
pub struct Watch<'a> {
    paths: &'a [CyclePath],
    /// A bike that stands this far into another path has to be reported as blocking it.
    blocking_depth: f64,
    stands: Stands,
    tally: Tally,
    last_movement: usize,
}

impl<'a> Watch<'a> {
    pub fn new(junction: &Junction, paths: &'a [CyclePath], blocking_depth: f64) -> Watch<'a> {
        let tally = Tally::new(&junction.crossing_totals().unwrap());
        Watch { paths, blocking_depth, stands: Stands::default(), tally, last_movement: 0 }
    }

    /// Takes each frame of a run, a tenth of a second apart.
    pub fn check(&mut self, frame: &Frame) {
        self.check_reported(frame);
        self.tally.add(frame);
        self.stands.check(frame);
        if frame.positions.iter().any(|rider| rider.speed > 0.0) {
            self.last_movement = frame.time;
        }
        assert!(frame.time - self.last_movement < 600, "stuck for two whole cycles: {frame:?}");
    }

    pub fn check_totals(&self, junction: &Junction) {
        self.tally.check_totals(&junction.crossing_totals().unwrap());
    }

    fn check_reported(&self, frame: &Frame) {
        let lasting: Vec<_> =
            frame.blockages.iter().filter(|spell| spell.until.is_none()).collect();
        for rider in frame.positions.iter().filter(|rider| rider.speed == 0.0) {
            for other in (0..self.paths.len()).filter(|&other| other != rider.path) {
                let both = (rider.path, other);
                assert!(
                    lasting.iter().any(|spell| (spell.queuing_path, spell.blocked_path) == both)
                        || collisions::depth_in(rider, other, self.paths) < self.blocking_depth,
                    "at {}, {rider:?} stood on path {other} unreported",
                    frame.time
                );
            }
        }
    }
}
