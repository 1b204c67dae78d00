//! Checks that riders who stand don't shake.

use std::collections::HashMap;
use stet_junction::Frame;

/// Where each rider has been in the last few frames, since they came to a stand.
#[derive(Default)]
pub struct Stands(HashMap<usize, Vec<(f64, f64)>>);

impl Stands {
    /// Takes each frame of a run. Nobody may move over 3 cm and straight back again twice running.
    pub fn check(&mut self, frame: &Frame) {
        let distance = |a: (f64, f64), b: (f64, f64)| (a.0 - b.0).hypot(a.1 - b.1);
        let is_flick = |from, to, back| distance(from, to) > 0.03 && distance(from, back) < 0.03;
        for rider in &frame.positions {
            let places = self.0.entry(rider.rider).or_default();
            if rider.speed > 0.0 {
                places.clear();
            }
            places.push((rider.x, rider.y));
            if let [a, b, c, d, e] = places[..] {
                assert!(
                    !(is_flick(a, b, c) && is_flick(c, d, e)),
                    "at {}, {rider:?} shakes",
                    frame.time
                );
                places.remove(0);
            }
        }
    }
}
