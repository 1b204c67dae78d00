//! Adds up the blockages that the frames show, to compare with the totals.

use stet_junction::{CrossingTotals, Frame};

/// How many blockages each crossing has had, and for how many tenths of a second it has had any.
pub struct Tally(Vec<(usize, usize)>);

impl Tally {
    pub fn new(crossings: &[CrossingTotals]) -> Tally {
        Tally(vec![(0, 0); crossings.len()])
    }

    /// Takes each frame of a run, a tenth of a second apart.
    pub fn add(&mut self, frame: &Frame) {
        let lasting = frame.blockages.iter().filter(|spell| spell.until.is_none());
        for (crossing, (blockages, time)) in self.0.iter_mut().enumerate() {
            let own: Vec<_> = lasting.clone().filter(|spell| spell.crossing == crossing).collect();
            *blockages += own.iter().filter(|spell| spell.since == frame.time).count();
            *time += usize::from(!own.is_empty());
        }
    }

    pub fn check_totals(&self, crossings: &[CrossingTotals]) {
        let totals: Vec<_> =
            crossings.iter().map(|totals| (totals.blockages, totals.blocked_time)).collect();
        assert_eq!(totals, self.0);
    }
}
