//! Judges how the riders of a straight path pass each other and ride together.

use crate::{along, ROUNDING};
use std::collections::HashSet;
use std::mem::take;
use stet_junction::{bike_size, CyclePath, Frame, Position};

pub const WALKING_PACE: f64 = 1.2;

#[derive(Default)]
pub struct Manners {
    companions: HashSet<(usize, usize)>,
    /// Each has a rider who was wholly behind another, and hasn't been shown overtaking since.
    held_back: HashSet<(usize, usize)>,
    /// Each has a rider who came up on another in a queue, and is too near to stay behind them if
    /// they set off.
    filtering: HashSet<(usize, usize)>,
}

impl Manners {
    pub fn note_companions(&mut self, first: usize, second: usize) {
        self.companions.extend([(first, second), (second, first)]);
    }

    pub fn check(&mut self, paths: &[CyclePath], frame: &Frame) {
        let (was_held_back, was_filtering) = (take(&mut self.held_back), take(&mut self.filtering));
        let riders: Vec<_> = frame.positions.iter().map(|rider| (rider, wheels(rider))).collect();
        for &(a, (a_rear, a_front)) in riders.iter().filter(|(a, _)| a.speed >= WALKING_PACE) {
            for &(b, (b_rear, b_front)) in riders.iter().filter(|(b, _)| b.path == a.path) {
                let both = (a.rider, b.rider);
                let is_queuing = b.speed < WALKING_PACE;
                if self.companions.contains(&both) {
                    let (from, to) = (a_rear.max(b_rear), a_front.min(b_front));
                    if !is_queuing && to - from > ROUNDING {
                        let needed =
                            bike_size(a.bike).unwrap().1 + bike_size(b.bike).unwrap().1 + 0.4;
                        let spare = least_width(paths, a.path, from, to) - needed;
                        assert!(spare > -4.0 * ROUNDING, "{a:?} isn't in file with {b:?}");
                    }
                } else if is_queuing || was_filtering.contains(&both) {
                    if braking_distance(a.speed - b.speed) > b_rear - a_front {
                        self.filtering.insert(both);
                    }
                } else if !a.is_overtaking && (a_front <= b_rear || was_held_back.contains(&both)) {
                    assert!(a_front <= b_front, "at {}, {a:?} slipped by {b:?}", frame.time);
                    self.held_back.insert(both);
                }
            }
        }
    }
}

/// At 4 m/s², after a tenth of a second to react.
fn braking_distance(speed: f64) -> f64 {
    speed.max(0.0) * (0.1 + speed / 8.0)
}

/// How far along the path the rear wheel is, and the front one.
pub fn wheels(rider: &Position) -> (f64, f64) {
    let (middle, length) = (along(rider.path, rider.x, rider.y), bike_size(rider.bike).unwrap().0);
    (middle - length / 2.0, middle + length / 2.0)
}

fn least_width(paths: &[CyclePath], path: usize, from: f64, to: f64) -> f64 {
    let sections = paths[path].outline.iter().map(|section| {
        let (left, right) = (&section.left, &section.right);
        (along(path, left.x, left.y), (left.x - right.x).hypot(left.y - right.y))
    });
    let sections: Vec<_> = sections.collect();
    let [from, to] = [from, to].map(|at| at.clamp(sections[0].0, sections[sections.len() - 1].0));
    let mut least = f64::INFINITY;
    for piece in sections.windows(2).filter(|piece| piece[0].0 <= to && from <= piece[1].0) {
        let ((start, first_width), (end, last_width)) = (piece[0], piece[1]);
        for at in [from.max(start), to.min(end)] {
            least =
                least.min(first_width + (last_width - first_width) * (at - start) / (end - start));
        }
    }
    least
}
