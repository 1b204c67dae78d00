//! Draws the riders that a crowd is made of.

use crate::dice::Dice;
use crate::networks::{Leg, Network};
use stet_junction::*;

const BIKES: [Bike; 4] = [Bike::Ordinary, Bike::Ordinary, Bike::Electric, Bike::Cargo];
const SPEEDS: [f64; 7] = [2.0, 4.0, 4.5, 5.0, 5.5, 7.0, 12.5];

/// One party in this many is a pair.
const PAIR_ODDS: usize = 4;

/// A rider, or two companions.
pub struct Party {
    path: usize,
    /// If this is none, their route is left to the shares.
    branches: Option<Vec<usize>>,
    bike: Bike,
    companion: Option<Bike>,
    speed: f64,
}

// The two ways to draw a party roll the dice in different orders. Tests and README.md name seeds for
// the crowds that they give, so neither order may change.
impl Party {
    pub fn draw_on(path: usize, dice: &mut Dice) -> Party {
        let speed = dice.pick(&SPEEDS);
        let is_pair = dice.below(PAIR_ODDS) == 0;
        let bike = dice.pick(&BIKES);
        Party { path, branches: None, bike, companion: is_pair.then(|| dice.pick(&BIKES)), speed }
    }

    /// Also returns the route that they're to take.
    pub fn draw_through(network: &Network, dice: &mut Dice) -> (Party, Vec<Leg>) {
        let speed = dice.pick(&SPEEDS);
        let (legs, branches) = network.draw_route(dice);
        let bike = dice.pick(&BIKES);
        let companion = (dice.below(PAIR_ODDS) == 0).then(|| dice.pick(&BIKES));
        (Party { path: legs[0].path, branches: Some(branches), bike, companion, speed }, legs)
    }

    /// Returns how many riders it added.
    pub fn add_to(self, junction: &mut Junction) -> Result<usize, stet::Error<Problem>> {
        let Party { path, bike, speed, .. } = self;
        match (self.companion, &self.branches) {
            (None, None) => junction.add_rider(path, bike, speed).map(|_| 1),
            (None, Some(via)) => junction.add_rider_via(path, via, bike, speed).map(|_| 1),
            (Some(other), None) => junction.add_companions(path, bike, other, speed).map(|_| 2),
            (Some(other), Some(via)) => {
                junction.add_companions_via(path, via, bike, other, speed).map(|_| 2)
            }
        }
    }
}
