//! Sends a crowd through a network, and judges it only by what a viewer would see.

use crate::collisions::{self, MOST_OVERLAP};
use crate::networks::{Leg, Network};
use crate::watch::{has_riders, Watch};
use crate::{dice::Dice, party::Party};
use std::collections::HashSet;
use stet_junction::*;

/// What has been seen of one rider.
struct Trip {
    legs: Vec<Leg>,
    leg: usize,
    last_seen: Option<(usize, Position)>,
}

impl Trip {
    fn follow(&mut self, rider: &Position, time: usize) {
        // A path can be so short, or be left so soon, that nobody is seen on it.
        let skipped = self.legs[self.leg..].iter().position(|leg| leg.path == rider.path);
        self.leg += skipped.unwrap_or_else(|| panic!("{rider:?} is off {:?}", self.legs));
        if let Some((then, before)) = self.last_seen.replace((time, rider.clone())) {
            assert_eq!(then + 1, time, "{rider:?} wasn't shown once in each frame");

            // The outside of the tightest bend is half as long again as its middle.
            let moved = (rider.x - before.x).hypot(rider.y - before.y);
            assert!(moved < 0.3 + 0.17 * rider.speed, "{before:?} jumped to {rider:?}");
        }
    }

    /// Whether the route goes over a section, whichever path it belongs to.
    fn goes_over(&self, section: &Section, paths: &[CyclePath]) -> bool {
        let mut own =
            self.legs.iter().flat_map(|leg| &paths[leg.path].outline[leg.first..=leg.last]);
        own.any(|own| (own.left.x - section.left.x).hypot(own.left.y - section.left.y) < 0.2)
    }
}

/// Whether NOTES.md lets one bike stick out into another: it's a cargo bike by a section that's
/// narrower than 1.2 m, and the other's route has no path in common with its own.
fn may_stick_out(a: &Position, b: &Position, paths: &[CyclePath], trips: &[Trip]) -> bool {
    let is_narrow_and_near = |Section { left, right }: &Section| {
        (left.x - right.x).hypot(left.y - right.y) < 1.199
            && (left.x - a.x).hypot(left.y - a.y) < 2.0
    };
    let takes = |path: usize| trips[b.rider].legs.iter().any(|leg| leg.path == path);
    a.bike == Bike::Cargo
        && paths[a.path].outline.iter().any(is_narrow_and_near)
        && !trips[a.rider].legs.iter().any(|leg| takes(leg.path))
}

fn check_overlaps(paths: &[CyclePath], trips: &[Trip], frame: &Frame) {
    let sticks_out = |a: &Position, b: &Position| may_stick_out(a, b, paths, trips);
    collisions::check_overlaps(frame, |a, b| {
        if sticks_out(a, b) || sticks_out(b, a) {
            0.23
        } else {
            MOST_OVERLAP
        }
    });
}

/// Someone who stands by the lights, and takes notes.
#[derive(Default)]
struct Observer {
    /// How the lights were as the last step began, and as it ended.
    last_step: [Vec<Vec<bool>>; 2],
    /// Each has a path, a light of it that was green then, and a rider who missed that green.
    counted: HashSet<(usize, usize, usize)>,
}

impl Observer {
    /// `before` shows the lights as they were during the step that led to `frame`.
    fn check(&mut self, paths: &[CyclePath], trips: &[Trip], before: &Frame, frame: &Frame) {
        let mut riders = HashSet::new();
        for missed in &frame.missed_greens {
            let (path, signal) = (missed.path, missed.signal);
            let line = &paths[path].outline[paths[path].signals[signal].stop_line];
            let is_green = |lights: &Vec<Vec<bool>>| lights[path][signal];
            // Only a green that new times cut short ends before the step does.
            let has_ended = if missed.time == before.time {
                self.last_step.iter().all(is_green) && !is_green(&before.is_green)
            } else {
                is_green(&before.is_green) && !is_green(&frame.is_green)
            };
            assert!(has_ended, "{missed:?}");
            assert!(trips[missed.rider].goes_over(line, paths), "{missed:?} is bound elsewhere");
            let is_new = riders.insert((missed.rider, missed.time))
                && self.counted.insert((path, signal, missed.rider));
            assert!(is_new, "{missed:?} is counted twice");
        }
        self.counted.retain(|&(path, signal, _)| before.is_green[path][signal]);
        self.last_step = [before.is_green.clone(), frame.is_green.clone()];
    }
}

fn check_totals(junction: &Junction, trips: &[Trip]) {
    for (path, totals) in junction.path_totals().unwrap().iter().enumerate() {
        let (mut on, mut off, mut finished) = (0, 0, 0);
        for trip in trips {
            for (index, _) in trip.legs.iter().enumerate().filter(|(_, leg)| leg.path == path) {
                on += usize::from(index > 0);
                *(if index + 1 < trip.legs.len() { &mut off } else { &mut finished }) += 1;
            }
        }
        assert_eq!((totals.turned_on, totals.turned_off, totals.finished), (on, off, finished));
    }
}

/// Draws a network and a crowd from a seed, and panics if they break a rule.
pub fn run_crowd(seed: u64) {
    println!("seed {seed}");
    let mut dice = Dice(seed);
    run_crowd_through(&Network::draw(&mut dice), &mut dice);
}

pub fn run_crowd_through(network: &Network, dice: &mut Dice) {
    run_crowd_while(network, dice, |_, _| {});
}

/// Calls `meddle` before each step, with the time.
pub fn run_crowd_while(
    network: &Network,
    dice: &mut Dice,
    mut meddle: impl FnMut(&mut Junction, usize),
) {
    let mut junction = network.build(0).unwrap();
    let mut trips = Vec::<Trip>::new();
    let (mut before, mut observer) = (junction.advance(0).unwrap(), Observer::default());
    let mut watch = Watch::new(&junction, &network.paths, MOST_OVERLAP);
    while before.time < 400 || has_riders(&junction) {
        if before.time < 400 && dice.below(8) == 0 {
            let (party, legs) = Party::draw_through(network, dice);
            let added = party.add_to(&mut junction).unwrap();
            trips.extend((0..added).map(|_| Trip { legs: legs.clone(), leg: 0, last_seen: None }));
        }
        meddle(&mut junction, before.time);
        before = junction.advance(0).unwrap();
        let frame = junction.advance(1).unwrap();
        frame.positions.iter().for_each(|rider| trips[rider.rider].follow(rider, frame.time));
        check_overlaps(&network.paths, &trips, &frame);
        watch.check(&frame);
        observer.check(&network.paths, &trips, &before, &frame);
        before = frame;
    }

    for trip in &trips {
        let last_path = trip.last_seen.as_ref().map(|(_, rider)| rider.path);
        assert_eq!(last_path, trip.legs.last().map(|leg| leg.path), "on {:?}", trip.legs);
    }
    check_totals(&junction, &trips);
    watch.check_totals(&junction);
}
