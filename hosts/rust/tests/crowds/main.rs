//! Sends crowds through random junctions, and judges them only by what a viewer would see.

mod blockages;
mod manners;
mod tight;

use std::collections::{HashMap, HashSet};
use std::ops::Range;
use stet_junction::*;
use support::collisions::{self, check_overlaps, near_pairs, MOST_OVERLAP};
use support::watch::{has_riders, Watch};
use support::{dice::Dice, party::Party};

#[derive(Clone, Copy, PartialEq)]
enum Shape {
    Straight,
    Winding,
    Turning,
    Meeting,
    Bending,
    Tight,
}

/// Each path is a quarter turn from the one before, so four of them cross in a ring.
const DIRECTIONS: [(f64, f64); 4] = [(1.0, 0.0), (0.0, 1.0), (-1.0, 0.0), (0.0, -1.0)];

/// Positions are exact to the millimeter.
const ROUNDING: f64 = 0.0005;

/// Outlines may overlap by this much without it being part of a crossing.
const IGNORED_OVERLAP: f64 = 0.04;

fn along(path: usize, x: f64, y: f64) -> f64 {
    x * DIRECTIONS[path].0 + y * DIRECTIONS[path].1
}

/// A path with bays, tapers and pinch points on both sides, and some lights. It bends where both
/// edges move the same way.
fn random_path(index: usize, may_bend: bool, dice: &mut Dice) -> CyclePath {
    let (dx, dy) = DIRECTIONS[index];
    let point =
        |ahead: f64, left: f64| Point { x: ahead * dx - left * dy, y: ahead * dy + left * dx };
    let middle = dice.pick(&[-3.0, -5.0, -9.0]);
    let mut path = CyclePath { priority: dice.pick(&[0, 1]), ..CyclePath::with_defaults(vec![]) };
    let (mut ahead, mut left, mut right) = (-40.0, 1.0, 1.0);
    while ahead < 45.0 {
        if dice.below(5) == 0 {
            let green = Green { start: dice.below(300), duration: dice.pick(&[60, 150]) };
            path.signals.push(Signal {
                stop_line: path.outline.len(),
                cycle: 300,
                greens: vec![green],
            });
        }
        let next = [left, right].map(|side| dice.pick(&[side, side, 0.5, 0.8, 1.2, 2.5]));
        if may_bend || (next[0] - left) * (next[1] - right) >= 0.0 {
            [left, right] = next;
        }
        path.outline.push(Section {
            left: point(ahead, middle + left),
            right: point(ahead, middle - right),
        });
        ahead += dice.pick(&[0.5, 3.0, 8.0, 15.0, 25.0]);
    }
    path
}

/// A path that heads for the middle of the plan from any direction, and has mitered corners of up
/// to a right angle around there.
fn turning_path(dice: &mut Dice) -> CyclePath {
    let bearing = (dice.below(360) as f64).to_radians();
    let width = dice.pick(&[1.2, 2.0, 3.0]);
    let (mut x, mut y, mut heading) = (-20.0 * bearing.cos(), -20.0 * bearing.sin(), bearing);
    let mut path = CyclePath { priority: dice.pick(&[0, 1]), ..CyclePath::with_defaults(vec![]) };
    for index in 0..6 {
        let aside: f64 = dice.pick(&[-45.0, -15.0, 0.0, 0.0, 15.0, 45.0]);
        let turn =
            if index == 0 || index == 5 { 0.0 } else { bearing + aside.to_radians() - heading };
        let half = width / 2.0 / (turn / 2.0).cos();
        let (sin, cos) = (heading + turn / 2.0).sin_cos();
        let point = |left: f64| Point { x: x - left * sin, y: y + left * cos };
        path.outline.push(Section { left: point(half), right: point(-half) });

        let length = if index == 0 || index == 4 { 14.0 } else { dice.pick(&[3.5, 5.0, 8.0]) };
        heading += turn;
        (x, y) = (x + length * heading.cos(), y + length * heading.sin());
    }
    path
}

/// A straight path that begins or ends around the middle of the plan, or runs through it. Its
/// sections may be slanted, and it may have a light at either end.
fn meeting_path(dice: &mut Dice) -> CyclePath {
    let bearing = dice.pick(&[15, 90, 90]) * dice.below(24);
    let (sin, cos) = (bearing as f64).to_radians().sin_cos();
    let (half, aside) = (dice.pick(&[0.5, 1.0, 1.5]), dice.pick(&[0.0, 0.0, -2.0, 1.0]));
    let slant = dice.pick(&[0.0, 0.0, -1.0, 0.5]);
    let near = dice.pick(&[-4.0, -3.0, -2.0, -1.0, 0.0, 1.0]);
    let (from, to) = dice.pick(&[(-20.0, near), (-near, 20.0), (-20.0, 20.0)]);
    let point = |ahead: f64, left: f64| {
        let (ahead, left) = (ahead + slant * left, aside + left);
        Point { x: ahead * cos - left * sin, y: ahead * sin + left * cos }
    };
    let outline = [from, from + 2.0, to - 2.0, to]
        .map(|ahead| Section { left: point(ahead, half), right: point(ahead, -half) });
    let mut path =
        CyclePath { priority: dice.pick(&[0, 1]), ..CyclePath::with_defaults(outline.into()) };
    if dice.below(2) == 0 {
        let greens = vec![Green { start: dice.below(300), duration: 150 }];
        path.signals.push(Signal { stop_line: dice.below(4), cycle: 300, greens });
    }
    path
}

/// A path that bends both ways, down to an inside edge of 1.5 m radius in pieces of 15 degrees. It
/// has some lights and changes of width, and may have an oncoming path all along its left edge.
fn bending_paths(dice: &mut Dice) -> Vec<CyclePath> {
    let oncoming_width = dice.pick(&[0.0, 0.0, 1.5, 2.0]);
    let mut width = dice.pick(&[1.0, 1.5, 2.0, 2.5, 4.0, 6.0_f64]).max(oncoming_width);
    let (mut x, mut y, mut heading) = (0.0, 0.0, 0.0_f64);
    let mut outlines = [vec![], vec![]];
    // The place is on the left edge.
    let mut add_section = |x: f64, y: f64, heading: f64, width: f64| {
        let point = |left: f64| Point { x: x - left * heading.sin(), y: y + left * heading.cos() };
        outlines[0].push(Section { left: point(0.0), right: point(-width) });
        outlines[1].insert(0, Section { left: point(0.0), right: point(oncoming_width) });
    };

    add_section(-20.0, 0.0, 0.0, width);
    add_section(x, y, heading, width);
    for _ in 0..3 {
        // It never heads back west, so it can't cross itself.
        let side = if heading == 0.0 { dice.pick(&[-1.0, 1.0]) } else { -heading.signum() };
        let turn = side * dice.pick(&[15.0, 15.0, 7.5_f64]).to_radians();
        let inside = dice.pick(&[1.5, 1.5, 2.0, 4.0, 12.0, 40.0]);
        let mut next_width = dice.pick(&[width, width, 1.5, 2.5, 4.0]);
        let radius = inside + if side > 0.0 { oncoming_width } else { width.max(next_width) };
        for _ in 0..dice.pick(&[1, 2, 4, 6]) {
            let chord = 2.0 * radius * (turn.abs() / 2.0).sin();
            let (sin, cos) = (heading + turn / 2.0).sin_cos();
            (x, y, heading) = (x + chord * cos, y + chord * sin, heading + turn);
            width += (next_width - width).clamp(-chord / 3.0, chord / 3.0);
            add_section(x, y, heading, width);
        }

        let length = dice.pick(&[0.5, 3.0, 10.0]);
        next_width = dice.pick(&[width, next_width]);
        (x, y, width) = (x + length * heading.cos(), y + length * heading.sin(), next_width);
        add_section(x, y, heading, width);
    }
    add_section(x + 10.0 * heading.cos(), y + 10.0 * heading.sin(), heading, width);

    let count = if oncoming_width > 0.0 { 2 } else { 1 };
    let with_light = |outline: Vec<Section>| {
        let greens = vec![Green { start: dice.below(300), duration: dice.pick(&[60, 150]) }];
        let signal = Signal { stop_line: dice.below(outline.len()), cycle: 300, greens };
        CyclePath { signals: vec![signal], ..CyclePath::with_defaults(outline) }
    };
    outlines.into_iter().take(count).map(with_light).collect()
}

/// Half of a bike's extent in x, and in y.
fn half_extent(rider: &Position) -> (f64, f64) {
    let (length, width) = bike_size(rider.bike).unwrap();
    let (dx, dy) = DIRECTIONS[rider.path];
    ((length * dx + width * dy).abs() / 2.0, (length * dy + width * dx).abs() / 2.0)
}

/// On a straight path, that's only where a bay's way out is to one side of its way in.
fn is_aslant(rider: &Position) -> bool {
    along(rider.path, rider.heading.cos(), rider.heading.sin()) < 0.001_f64.cos()
}

fn check_no_collisions(frame: &Frame) {
    for (a, b) in near_pairs(frame) {
        let (own, other) = (half_extent(a), half_extent(b));
        let x_gap = (a.x - b.x).abs() - own.0 - other.0;
        let y_gap = (a.y - b.y).abs() - own.1 - other.1;
        let allowed = if a.path == b.path { 4.0 * ROUNDING } else { IGNORED_OVERLAP };
        let is_clear =
            x_gap.max(y_gap) > -allowed || (a.path == b.path && (is_aslant(a) || is_aslant(b)));
        assert!(is_clear, "at {}, {a:?} hit {b:?}", frame.time);
    }
}

fn check_no_collisions_between_paths(paths: &[CyclePath], frame: &Frame) {
    for (a, b) in near_pairs(frame).filter(|(a, b)| a.path != b.path) {
        let overlap = collisions::overlap(a, b, paths);
        assert!(overlap < IGNORED_OVERLAP, "at {}, {a:?} hit {b:?}", frame.time);
    }
}

/// The signal that a rider has yet to pass, and how far off its stop line is.
fn next_signal(paths: &[CyclePath], rider: &Position) -> Option<(usize, f64)> {
    let path = &paths[rider.path];
    let front = along(rider.path, rider.x, rider.y) + bike_size(rider.bike).unwrap().0 / 2.0;
    let lines = path.signals.iter().map(|signal| &path.outline[signal.stop_line].left);
    let distances = lines.map(|line| along(rider.path, line.x, line.y) - front);
    distances.enumerate().find(|&(_, distance)| distance > -ROUNDING)
}

/// Someone who stands by the lights, and takes notes.
#[derive(Default)]
struct Observer {
    next_signals: HashMap<usize, usize>,
    /// Each has a rider and the signal that they were coming to.
    slowed: HashSet<(usize, usize)>,
    slowed_near_line: HashSet<(usize, usize)>,
}

impl Observer {
    fn note_those_kept_outside(&mut self, arrivals: Range<usize>, frame: &Frame) {
        let outside = arrivals.filter(|&id| frame.positions.iter().all(|rider| rider.rider != id));
        self.slowed.extend(outside.map(|id| (id, 0)));
    }

    fn check_lights(&mut self, paths: &[CyclePath], before: &Frame, frame: &Frame) {
        for rider in &frame.positions {
            let next = next_signal(paths, rider);
            if let Some(earlier) = self.next_signals.remove(&rider.rider) {
                let has_passed = next.map(|(signal, _)| signal) != Some(earlier);
                assert!(
                    !has_passed || before.is_green[rider.path][earlier],
                    "{rider:?} ran a red light"
                );
            }

            let counted: Vec<_> =
                frame.missed_greens.iter().filter(|missed| missed.rider == rider.rider).collect();
            let Some((signal, distance)) = next else {
                assert!(counted.is_empty(), "{rider:?} got through, and was counted");
                continue;
            };

            self.next_signals.insert(rider.rider, signal);
            let key = (rider.rider, signal);
            if rider.speed < 1.2 {
                self.slowed.insert(key);
                self.slowed_near_line.extend((distance < 15.0).then_some(key));
            }

            // Farther back, whether a rider is waiting depends on the queue in front of them.
            let has_ended =
                before.is_green[rider.path][signal] && !frame.is_green[rider.path][signal];
            if !counted.is_empty() || (has_ended && self.slowed_near_line.contains(&key)) {
                assert!(has_ended && self.slowed.contains(&key), "{rider:?} missed nothing");
                assert_eq!(
                    counted,
                    [&MissedGreen {
                        rider: rider.rider,
                        path: rider.path,
                        signal,
                        time: frame.time
                    }]
                );
            }
        }
    }
}

fn draw_paths(shape: Shape, dice: &mut Dice) -> Vec<CyclePath> {
    let indexes = 0..dice.pick(&[1, 2, 4]);
    match shape {
        Shape::Straight => indexes.map(|index| random_path(index, false, dice)).collect(),
        Shape::Winding => indexes.map(|index| random_path(index, true, dice)).collect(),
        Shape::Turning => indexes.map(|_| turning_path(dice)).collect(),
        Shape::Meeting => indexes.map(|_| meeting_path(dice)).collect(),
        Shape::Bending => bending_paths(dice),
        Shape::Tight => tight::paths(dice),
    }
}

fn run_unlinked_crowd(seed: u64, shape: Shape) {
    println!("seed {seed}");
    let mut dice = Dice(seed);
    let paths = draw_paths(shape, &mut dice);
    let mut junction = Junction::new(&paths, 0).unwrap();
    let mut observer = Observer::default();
    let mut manners = manners::Manners::default();
    let mut watch = Watch::new(&junction, &paths, IGNORED_OVERLAP + ROUNDING);
    let mut before = junction.advance(0).unwrap();
    let mut added = 0;
    while before.time < 400 || has_riders(&junction) {
        let first_new = added;
        if before.time < 400 && dice.below(8) == 0 {
            match Party::draw_on(dice.below(paths.len()), &mut dice).add_to(&mut junction) {
                Ok(count) => added += count,
                // A path that's just wide enough for a bike is narrower where it runs aslant.
                Err(stet::Error::Failed(Problem::TooNarrow { .. }))
                    if matches!(shape, Shape::Winding | Shape::Bending) => {}
                Err(error) => panic!("{error}"),
            }
        }
        if added == first_new + 2 {
            manners.note_companions(first_new, first_new + 1);
        }
        let frame = junction.advance(1).unwrap();
        check_no_collisions_between_paths(&paths, &frame);
        watch.check(&frame);
        if shape == Shape::Meeting {
            let between_paths = IGNORED_OVERLAP + 2.0 * ROUNDING;
            check_overlaps(
                &frame,
                |a, b| if a.path == b.path { MOST_OVERLAP } else { between_paths },
            );
        }
        if matches!(shape, Shape::Bending | Shape::Tight) {
            check_overlaps(&frame, |_, _| MOST_OVERLAP);
        }
        // These checks take every bike to be parallel to an axis.
        if shape == Shape::Straight {
            check_no_collisions(&frame);
            check_overlaps(&frame, |_, _| MOST_OVERLAP);
            observer.note_those_kept_outside(first_new..added, &frame);
            observer.check_lights(&paths, &before, &frame);
            manners.check(&paths, &frame);
            blockages::check_causes(&paths, &frame);
        }
        before = frame;
    }

    let finished: usize =
        junction.path_totals().unwrap().iter().map(|totals| totals.finished).sum();
    assert_eq!(finished, added);
    watch.check_totals(&junction);
}

#[test]
fn on_straight_paths_everyone_gets_through_unharmed_and_is_counted_rightly() {
    (0..60).for_each(|seed| run_unlinked_crowd(seed, Shape::Straight));
}

#[test]
fn on_winding_paths_everyone_gets_through_unharmed() {
    (0..60).for_each(|seed| run_unlinked_crowd(seed, Shape::Winding));
}

#[test]
fn on_paths_that_turn_and_cross_at_any_angle_everyone_gets_through_unharmed() {
    (0..120).for_each(|seed| run_unlinked_crowd(seed, Shape::Turning));
}

#[test]
fn on_paths_that_begin_or_end_at_each_other_everyone_gets_through_unharmed() {
    (0..300).for_each(|seed| run_unlinked_crowd(seed, Shape::Meeting));
}

#[test]
fn on_bends_down_to_the_limit_everyone_gets_through_unharmed() {
    (0..30).for_each(|seed| run_unlinked_crowd(seed, Shape::Bending));
}

#[test]
#[ignore = "slow/hosts.sh runs this"]
fn on_many_more_bends_everyone_gets_through_unharmed() {
    (30..200).for_each(|seed| run_unlinked_crowd(seed, Shape::Bending));
}

#[test]
fn on_and_beside_bends_that_cargo_bikes_stick_out_of_everyone_gets_through_unharmed() {
    (0..80).for_each(|seed| run_unlinked_crowd(seed, Shape::Tight));
}

#[test]
#[ignore = "slow/hosts.sh runs this"]
fn on_and_beside_many_more_tight_bends_everyone_gets_through_unharmed() {
    (80..400).for_each(|seed| run_unlinked_crowd(seed, Shape::Tight));
}

#[test]
fn nobody_is_wedged_in_by_a_rider_who_got_alongside_them_as_they_merged() {
    run_unlinked_crowd(247, Shape::Straight);
    run_unlinked_crowd(298, Shape::Winding);
}

#[test]
fn the_first_in_a_queue_gets_to_the_line_though_a_neighbor_on_a_bend_is_in_the_way() {
    run_unlinked_crowd(816, Shape::Winding);
}

#[test]
fn bikes_stay_apart_where_a_path_narrows_as_it_bends() {
    [73, 125, 603].into_iter().for_each(|seed| run_unlinked_crowd(seed, Shape::Bending));
}
