//! Judges the blockages that are reported, by where the bikes are drawn.

use crate::manners::{wheels, WALKING_PACE};
use crate::{along, ROUNDING};
use stet_junction::{CyclePath, Frame};
use support::collisions;

/// On straight paths, a blockage needs a slow rider who's level with where the outlines overlap.
pub fn check_causes(paths: &[CyclePath], frame: &Frame) {
    for spell in frame.blockages.iter().filter(|spell| spell.until.is_none()) {
        let path = spell.queuing_path;
        let corners = collisions::shared_corners(&paths[path], &paths[spell.blocked_path]);
        let distances: Vec<_> = corners.iter().map(|&(x, y)| along(path, x, y)).collect();
        let has_cause = frame.positions.iter().filter(|rider| rider.path == path).any(|rider| {
            let (rear, front) = wheels(rider);
            (rider.speed == 0.0 || (spell.since < frame.time && rider.speed < WALKING_PACE))
                && distances.iter().any(|&at| at < front + ROUNDING)
                && distances.iter().any(|&at| at > rear - ROUNDING)
        });
        assert!(has_cause, "at {}, nobody caused {spell:?}", frame.time);
    }
}
