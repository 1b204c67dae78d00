//! Gives the lights of drawn networks new times without warning, as crowds ride through them.

use stet_junction::*;
use support::{crowd::run_crowd_while, dice::Dice, networks::Network};

/// From this time on, every light keeps the times that it was drawn with, so everyone gets through.
const SETTLED: usize = 500;

fn draw_times(signal: &Signal, dice: &mut Dice) -> Signal {
    let cycle = dice.pick(&[1, 40, 170, 300]);
    let greens = (0..dice.pick(&[0, 1, 1, 2]))
        .map(|_| Green { start: dice.below(400), duration: dice.pick(&[1, 20, 100, 300]) });
    Signal { cycle, greens: greens.collect(), ..*signal }
}

fn is_green(signal: &Signal, time: usize) -> bool {
    let since = |green: &Green| (time as i64 - green.start as i64).rem_euclid(signal.cycle as i64);
    signal.greens.iter().any(|green| since(green) < green.duration as i64)
}

fn run_retimed_crowd(seed: u64) {
    println!("seed {seed}");
    let (mut dice, mut city) = (Dice(seed), Dice(!seed));
    let mut network = Network::draw(&mut dice);
    (0..2).for_each(|_| network.add_light(&mut dice));
    let mut latest: Vec<_> = network.paths.iter().map(|path| path.signals.clone()).collect();
    run_crowd_while(&network, &mut dice, |junction, now| {
        for (path, signals) in latest.iter_mut().enumerate() {
            for (index, signal) in signals.iter_mut().enumerate() {
                if now == SETTLED || now < SETTLED && city.below(30) == 0 {
                    let first = &network.paths[path].signals[index];
                    *signal =
                        if now == SETTLED { first.clone() } else { draw_times(first, &mut city) };
                    junction.set_signal_times(path, index, signal.cycle, &signal.greens).unwrap();
                }
            }
        }

        let shown = junction.advance(0).unwrap().is_green;
        for (signals, shown) in latest.iter().zip(shown) {
            assert!(signals.iter().map(|signal| is_green(signal, now)).eq(shown), "at {now}");
        }
    });
}

#[test]
fn everyone_gets_through_unharmed_while_the_lights_keep_being_given_new_times() {
    (0..20).for_each(run_retimed_crowd);
}

#[test]
#[ignore = "slow/hosts.sh runs this"]
fn on_many_more_networks_everyone_gets_through_unharmed_under_new_times() {
    (20..200).for_each(run_retimed_crowd);
}
