//! Draws paths that branch off and join each other, within the limits that README.md gives for bends.

use crate::dice::Dice;
use std::f64::consts::{FRAC_PI_2, PI, TAU};
use stet_junction::*;

#[derive(Clone, Default)]
pub struct Network {
    pub paths: Vec<CyclePath>,
    pub branches: Vec<Branch>,
    pub joins: Vec<Join>,
}

/// A section that's square to the riders, by its middle.
#[derive(Clone, Copy)]
struct Pen {
    x: f64,
    y: f64,
    heading: f64,
    width: f64,
}

impl Pen {
    fn at(section: &Section) -> Pen {
        let (left, right) = (&section.left, &section.right);
        let (dx, dy) = (left.x - right.x, left.y - right.y);
        let (x, y) = (right.x + dx / 2.0, right.y + dy / 2.0);
        Pen { x, y, heading: dy.atan2(dx) - FRAC_PI_2, width: dx.hypot(dy) }
    }

    fn beside(self, left: f64) -> Point {
        Point { x: self.x - left * self.heading.sin(), y: self.y + left * self.heading.cos() }
    }

    fn section(self) -> Section {
        Section { left: self.beside(self.width / 2.0), right: self.beside(-self.width / 2.0) }
    }

    fn reversed(self) -> Pen {
        Pen { heading: self.heading + PI, ..self }
    }

    /// Goes along a chord, and turns by an angle on the way.
    fn moved(self, length: f64, turn: f64) -> Pen {
        let (sin, cos) = (self.heading + turn / 2.0).sin_cos();
        Pen {
            x: self.x + length * cos,
            y: self.y + length * sin,
            heading: self.heading + turn,
            ..self
        }
    }
}

fn add_straight(line: &mut Vec<Pen>, length: f64, width: f64) {
    line.push(Pen { width, ..line[line.len() - 1].moved(length, 0.0) });
}

fn add_bend(line: &mut Vec<Pen>, radius: f64, angle: f64) {
    let pieces = (angle.abs().to_degrees() / 15.0 - 1e-9).ceil();
    for _ in 0..pieces as usize {
        let turn = angle / pieces;
        line.push(line[line.len() - 1].moved(2.0 * radius * (turn.abs() / 2.0).sin(), turn));
    }
}

/// It never turns more than a right angle from how it began, so it can't cross itself.
fn wander(start: Pen, dice: &mut Dice) -> Vec<Pen> {
    let mut line = vec![start];
    for _ in 0..dice.pick(&[1, 3, 5]) {
        let Pen { heading, width, .. } = line[line.len() - 1];
        let aim: f64 = dice.pick(&[-90.0, -30.0, -10.0, 0.0, 15.0, 45.0, 90.0]);
        let angle = (start.heading + aim.to_radians() - heading).clamp(-FRAC_PI_2, FRAC_PI_2);
        if angle.abs() > 0.01 && dice.below(2) == 0 {
            add_bend(&mut line, width / 2.0 + dice.pick(&[1.5, 4.0, 4.0, 12.0]), angle);
        } else {
            let next_width = dice.pick(&[width, width, width, 1.2, 2.0, 3.5]);
            add_straight(&mut line, dice.pick(&[0.5, 2.0, 6.0, 12.0]), next_width);
        }
    }
    if dice.below(4) > 0 {
        let width = line[line.len() - 1].width;
        add_straight(&mut line, 12.0, width);
    }
    line
}

/// The shortest way between two sections by a bend, a straight and a bend, unless it meets itself.
fn connect(from: Pen, to: Pen, dice: &mut Dice) -> Option<Vec<Pen>> {
    let radius = from.width.max(to.width) / 2.0 + dice.pick(&[1.5, 4.0]);
    let ways =
        [(1.0, 1.0), (1.0, -1.0), (-1.0, 1.0), (-1.0, -1.0)].map(|(first, last): (f64, f64)| {
            let (a, b) = (from.beside(first * radius), to.beside(last * radius));
            let (apart, aside) = ((b.x - a.x).hypot(b.y - a.y), (first - last) * radius);
            let heading = (b.y - a.y).atan2(b.x - a.x) + (aside / apart).asin();
            let turn =
                |side: f64, angle: f64| side * ((side * angle + 1e-6).rem_euclid(TAU) - 1e-6);
            let length = (apart * apart - aside * aside).sqrt();
            (turn(first, heading - from.heading), length, turn(last, to.heading - heading))
        });
    let whole = |way: &(f64, f64, f64)| way.1 + radius * (way.0.abs() + way.2.abs());
    let usable = ways.into_iter().filter(|way| way.1 > 0.5);
    let (first, length, last) = usable.min_by(|a, b| whole(a).total_cmp(&whole(b)))?;

    let mut line = vec![from];
    add_bend(&mut line, radius, first);
    add_straight(&mut line, length, to.width);
    add_bend(&mut line, radius, last);
    let is_drawable = [first, last].iter().all(|angle| angle.abs() < 1e-5 || angle.abs() > 0.02);
    (is_drawable && first.abs().max(last.abs()).max((first + last).abs()) < 1.2 * PI)
        .then_some(line)
}

impl Network {
    pub fn build(&self, seed: i64) -> Result<Junction, stet::Error<Problem>> {
        Junction::with_links(&self.paths, &self.branches, &self.joins, seed)
    }

    fn pick_section(&self, dice: &mut Dice) -> (usize, usize, Pen) {
        let path = dice.below(self.paths.len());
        let section = dice.below(self.paths[path].outline.len());
        let pen = Pen::at(&self.paths[path].outline[section]);
        (path, section, pen)
    }

    /// Adds a path that's a branch, joins another, does both or does neither.
    fn add_path(&mut self, dice: &mut Dice) {
        let path = self.paths.len();
        let kind = if path == 0 { 0 } else { dice.pick(&[0, 1, 1, 1, 2, 2, 3, 3, 3]) };
        let line = if kind == 0 {
            let heading = (45.0 * dice.below(8) as f64).to_radians();
            let width = dice.pick(&[1.2, 2.0, 2.0, 3.0]);
            let mut line = vec![Pen { x: 0.0, y: 0.0, heading, width }.moved(-25.0, 0.0)];
            add_straight(&mut line, 18.0, width);
            line.extend(&wander(line[1], dice)[1..]);
            Some(line)
        } else {
            let ((off, first, from), (onto, last, to)) =
                (self.pick_section(dice), self.pick_section(dice));
            self.branches.extend((kind != 2).then_some(Branch {
                path,
                off,
                section: first,
                share: 0.2,
            }));
            self.joins.extend((kind != 1).then_some(Join { path, onto, section: last }));
            match kind {
                1 => Some(wander(from, dice)),
                2 => Some(
                    wander(to.reversed(), dice).iter().rev().map(|pen| pen.reversed()).collect(),
                ),
                _ => connect(from, to, dice),
            }
        };

        let (dx, dy) = dice.pick(&[(0.0, 0.0), (0.0, 0.0), (0.028, -0.028), (-0.02, 0.01)]);
        let slipped = |pen: &Pen| Pen { x: pen.x + dx, y: pen.y + dy, ..*pen }.section();
        let outline = line.unwrap_or_default().iter().map(slipped).collect();
        self.paths
            .push(CyclePath { priority: dice.pick(&[0, 1]), ..CyclePath::with_defaults(outline) });

        // It couldn't be drawn, or it leads back.
        if self.build(0).is_err() {
            self.paths.pop();
            self.branches.retain(|branch| branch.path != path);
            self.joins.retain(|join| join.path != path);
        }
    }

    /// It adds none if another path already has a light on that section.
    pub fn add_light(&mut self, dice: &mut Dice) {
        let (path, stop_line, _) = self.pick_section(dice);
        let greens =
            vec![Green { start: dice.pick(&[200, 250]), duration: dice.pick(&[100, 150]) }];
        let signals = &mut self.paths[path].signals;
        signals.retain(|signal| signal.stop_line != stop_line);
        signals.push(Signal { stop_line, cycle: 300, greens });
        signals.sort_by_key(|signal| signal.stop_line);
        if let Err(stet::Error::Failed(Problem::LightsOnSharedSection(_))) = self.build(0) {
            self.paths[path].signals.retain(|signal| signal.stop_line != stop_line);
        }
    }

    pub fn draw(dice: &mut Dice) -> Network {
        let mut network = Network::default();
        (0..dice.pick(&[2, 3, 5, 7])).for_each(|_| network.add_path(dice));
        (0..dice.pick(&[0, 1, 2, 4])).for_each(|_| network.add_light(dice));
        network
    }

    /// Returns the paths along some route, each with the sections that the route has of it, and the
    /// branches that it takes.
    pub fn draw_route(&self, dice: &mut Dice) -> (Vec<Leg>, Vec<usize>) {
        let is_start = |path: &usize| self.branches.iter().all(|branch| branch.path != *path);
        let starts: Vec<_> = (0..self.paths.len()).filter(is_start).collect();
        let (mut legs, mut taken, mut next) = (vec![], vec![], Some((dice.pick(&starts), 0)));
        while let Some((path, first)) = next {
            let mut ahead = self.branches.iter().filter(|b| b.off == path && b.section >= first);
            let branch = ahead.find(|_| dice.below(2) == 0);
            let join = self.joins.iter().find(|join| join.path == path);
            let last = branch.map_or(self.paths[path].outline.len() - 1, |branch| branch.section);
            legs.push(Leg { path, first, last });
            taken.extend(branch.map(|branch| branch.path));
            next = branch
                .map(|branch| (branch.path, 0))
                .or(join.map(|join| (join.onto, join.section)));
        }
        (legs, taken)
    }
}

#[derive(Clone, Copy, Debug)]
pub struct Leg {
    pub path: usize,
    pub first: usize,
    pub last: usize,
}
