//! Compares how many riders get through from a long queue, with and without a bay that some or all
//! of them turn out of.

use std::thread;
use stet_junction::*;
use support::collisions::{check_overlaps, MOST_OVERLAP};
use support::plans::{commuters, Bend, NOBODY};
use support::{crowd::run_crowd_through, dice::Dice, networks::Network, watch::has_riders};

/// A path that runs east to a stop line at x = 0, with a bay before the line and a turn to the
/// south.
#[derive(Clone, Copy, Debug)]
struct Split {
    path_width: f64,
    bay_width: f64,
    /// How much of the extra width is on the side of the turn, from 0 to 1.
    inward: f64,
    /// The x where the path begins, where its bay does, and where the bay is gone again.
    start: f64,
    bay_start: f64,
    bay_end: f64,
    /// The x where the turn leaves. It narrows to the path's width as it turns.
    turn_at: f64,
    /// The radius of its inside edge, and how many pieces of 15 degrees it has.
    radius: f64,
    pieces: u8,
    /// The part of the riders who turn. If it's none, there's only one path, which takes the turn.
    share: Option<f64>,
    /// Whether all of it is mirrored in y = 0, so that the turn is to the left.
    is_mirrored: bool,
    /// Tenths of a second.
    red: usize,
    green: usize,
    mix: Mix,
    seed: i64,
}

const SPLIT: Split = Split {
    path_width: 2.0,
    bay_width: 2.0,
    inward: 0.5,
    start: -80.0,
    bay_start: -6.5,
    bay_end: 16.0,
    turn_at: 0.0,
    radius: 3.0,
    pieces: 6,
    share: Some(0.5),
    is_mirrored: false,
    red: 450,
    green: 150,
    mix: commuters(3000.0),
    seed: 1,
};

impl Split {
    fn draw(dice: &mut Dice) -> Split {
        let path_width = dice.pick(&[1.2, 1.5, 2.0, 2.0, 2.0, 2.5, 3.0]);
        let share = dice.pick(&[None, None, Some(0.1), Some(0.3), Some(0.5), Some(0.8)]);
        let earliest = if share.is_some() { -3.0 } else { 0.0 };
        Split {
            path_width,
            bay_width: dice.pick(&[path_width + 0.5, path_width + 1.0, 4.0, 5.0, 6.0, 6.0]),
            inward: dice.pick(&[0.0, 0.5, 0.5, 1.0]),
            start: -35.0,
            bay_start: dice.pick(&[-4.0, -6.5, -6.5, -12.0]),
            bay_end: dice.pick(&[3.0, 8.0, 16.0, 16.0]),
            turn_at: dice.pick(&[earliest, 0.0, 0.0, 2.0, 5.0]),
            radius: dice.pick(&[1.5, 3.0, 3.0, 6.0, 12.0]),
            pieces: dice.pick(&[3, 6, 6]),
            share,
            is_mirrored: dice.below(2) == 0,
            green: dice.pick(&[100, 150, 150, 300]),
            mix: dice.pick(&[
                SPLIT.mix,
                SPLIT.mix,
                Mix { ordinary: 3000.0, ..NOBODY },
                Mix { ordinary: 1200.0, electric: 1000.0, cargo: 800.0, in_pairs: 0.5 },
            ]),
            seed: dice.below(1000) as i64,
            ..SPLIT
        }
    }

    fn section(self, left: (f64, f64), right: (f64, f64)) -> Section {
        let (left, right, sign) =
            if self.is_mirrored { (right, left, -1.0) } else { (left, right, 1.0) };
        let point = |(x, y): (f64, f64)| Point { x, y: sign * y };
        Section { left: point(left), right: point(right) }
    }

    /// Returns the y of the right edge and of the left edge.
    fn edges_at(self, x: f64) -> (f64, f64) {
        let part = if x < self.bay_start { 0.0 } else { 1.0 - (x / self.bay_end).clamp(0.0, 1.0) };
        let (half, extra) = (self.path_width / 2.0, part * (self.bay_width - self.path_width));
        (-half - extra * self.inward, half + extra * (1.0 - self.inward))
    }

    fn turn(self) -> Vec<Section> {
        let (right, left) = self.edges_at(self.turn_at);
        let bend = Bend {
            center: Point { x: self.turn_at, y: right - self.radius },
            is_left: false,
            radius: self.radius,
            widths: [left - right, self.path_width],
            pieces: self.pieces,
        };
        let placed = |Section { left, right }| self.section((left.x, left.y), (right.x, right.y));
        bend.running_on(45.0 + bend.center.y).into_iter().map(placed).collect()
    }

    fn network(self) -> Network {
        let Split { start, bay_start, bay_end, turn_at, red, green, .. } = self;
        let mut xs = vec![start, bay_start - 0.5, bay_start, 0.0, bay_end, turn_at, 60.0];
        xs.sort_by(f64::total_cmp);
        xs.dedup();
        let [stop_line, section] = [0.0, turn_at].map(|at| xs.partition_point(|&x| x < at));
        let across = |x: f64| self.section((x, self.edges_at(x).1), (x, self.edges_at(x).0));
        let greens = vec![Green { start: red, duration: green }];
        let mut main = CyclePath {
            outline: xs.into_iter().map(across).collect(),
            signals: vec![Signal { stop_line, cycle: red + green, greens }],
            priority: 0,
            mix: self.mix,
        };

        let Some(share) = self.share else {
            main.outline.splice(section.., self.turn());
            return Network { paths: vec![main], ..Network::default() };
        };
        Network {
            paths: vec![main, CyclePath::with_defaults(self.turn())],
            branches: vec![Branch { path: 1, off: 0, section, share }],
            joins: vec![],
        }
    }

    fn finished_after_ten_greens(self) -> usize {
        let mut junction = self.network().build(self.seed).unwrap();
        junction.advance(10 * (self.red + self.green) + 300).unwrap();
        junction.path_totals().unwrap().iter().map(|totals| totals.finished).sum()
    }

    /// Checks that no bay of these widths costs more than a fifth, and returns the count with none.
    fn check_cost(self, widths: &[f64]) -> usize {
        thread::scope(|scope| {
            let count = |bay_width| {
                scope.spawn(move || Split { bay_width, ..self }.finished_after_ten_greens())
            };
            let with: Vec<_> = widths.iter().map(|&width| count(width)).collect();
            let without = count(self.path_width).join().unwrap();
            let with: Vec<_> = with.into_iter().map(|run| run.join().unwrap()).collect();
            let holds = with.iter().all(|count| 5 * count >= 4 * without);
            assert!(holds, "{with:?} against {without}, for bays of {widths:?} m in {self:?}");
            without
        })
    }
}

const WIDTHS: [f64; 3] = [3.0, 4.0, 6.0];

#[test]
fn a_bay_with_a_branch_costs_at_most_a_fifth_of_the_riders() {
    assert!(SPLIT.check_cost(&WIDTHS) >= 160);
}

#[test]
fn so_does_a_bay_that_narrows_round_a_bend() {
    assert!(Split { share: None, ..SPLIT }.check_cost(&WIDTHS) >= 160);
}

#[test]
#[ignore = "slow/hosts.sh runs this"]
fn so_does_the_branch_for_other_seeds_shares_sides_and_places() {
    for seed in [2, 3] {
        assert!(Split { seed, ..SPLIT }.check_cost(&WIDTHS) >= 160);
    }
    for share in [0.2, 1.0] {
        Split { share: Some(share), ..SPLIT }.check_cost(&WIDTHS);
    }
    Split { is_mirrored: true, ..SPLIT }.check_cost(&WIDTHS);
    for turn_at in [2.0, -3.0] {
        Split { turn_at, ..SPLIT }.check_cost(&WIDTHS);
    }
}

/// README.md quotes these.
#[test]
#[ignore = "slow/hosts.sh runs this"]
fn on_a_two_meter_path_such_a_bay_gains_little_unless_everyone_turns() {
    let counts = [Some(0.2), Some(0.5), None].map(|share| {
        [2.0, 3.0, 4.0, 6.0]
            .map(|bay_width| Split { share, bay_width, ..SPLIT }.finished_after_ten_greens())
    });
    assert_eq!(counts, [[207, 208, 209, 205], [197, 206, 202, 199], [161, 196, 196, 191]]);
}

#[test]
fn a_bay_on_a_path_that_is_too_narrow_for_two_ways_costs_at_most_a_fifth() {
    let narrow = Split { path_width: 1.5, start: -35.0, bay_end: 8.0, radius: 1.5, ..SPLIT };
    Split { share: Some(0.3), seed: 647, ..narrow }.check_cost(&[6.0]);
}

fn check_drawn_split(seed: u64) {
    let split = Split::draw(&mut Dice(seed));
    split.check_cost(&[split.bay_width]);
}

#[test]
fn no_bay_that_riders_turn_out_of_costs_more_than_a_fifth_of_them() {
    (0..6).for_each(check_drawn_split);
}

#[test]
#[ignore = "slow/hosts.sh runs this"]
fn nor_do_many_more() {
    (6..100).for_each(check_drawn_split);
}

fn run_crowd_through_split(seed: u64) {
    println!("seed {seed}");
    let mut dice = Dice(seed);
    let split = Split { mix: NOBODY, red: 200, ..Split::draw(&mut dice) };
    run_crowd_through(&split.network(), &mut dice);
}

#[test]
fn everyone_gets_out_of_such_a_bay_unharmed_and_by_their_own_route() {
    (0..20).for_each(run_crowd_through_split);
}

#[test]
#[ignore = "slow/hosts.sh runs this"]
fn and_out_of_many_more() {
    (20..200).for_each(run_crowd_through_split);
}

/// Returns the missed greens of an hour with no bay, and with bays of 4 and 6 m.
fn missed_in_an_hour(per_hour: f64, seeds: i64) -> [usize; 3] {
    let mix = commuters(per_hour);
    [2.0, 4.0, 6.0].map(|bay_width| {
        let network = Split { bay_width, mix, share: Some(0.2), ..SPLIT }.network();
        let run = |seed| network.build(seed).unwrap().advance(36_000).unwrap().missed_greens.len();
        (1..=seeds).map(run).sum()
    })
}

#[test]
fn a_bay_has_at_most_half_as_many_missed_greens_again_in_a_rush_hour() {
    for (per_hour, seeds) in [(800.0, 4), (1100.0, 2)] {
        let missed = missed_in_an_hour(per_hour, seeds);
        assert!(2 * missed[1].max(missed[2]) <= 3 * missed[0], "{missed:?} at {per_hour}");
    }
}

#[test]
fn a_second_light_at_the_fork_is_refused_with_advice() {
    let mut network = SPLIT.network();
    let greens = vec![Green { start: 100, duration: 200 }];
    network.paths[1].signals.push(Signal { stop_line: 0, cycle: 600, greens });
    assert_eq!(
        network.build(1).unwrap_err().to_string(),
        "path 1 has a light on the same section as another path, \
        but a light for those who turn needs a section of its own"
    );
}

/// Has forty riders queue, of whom every second turns. Returns how many stand in the bay at the end
/// of the red, and how many get over the line in the green.
fn fill_and_empty(split: Split) -> (usize, usize) {
    let mut network = Split { mix: NOBODY, red: 900, ..split }.network();
    network.paths[0].signals[0].cycle = 1800;
    let mut junction = network.build(1).unwrap();
    for id in 0..40 {
        junction.add_rider_via(0, &[1][..id % 2], Bike::Ordinary, 5.0).unwrap();
    }

    let (mut standing, mut over) = (0, 0);
    while has_riders(&junction) {
        let frame = junction.advance(1).unwrap();
        check_overlaps(&frame, |_, _| MOST_OVERLAP);
        let Frame { time, positions, .. } = frame;
        assert!(time < 18_000, "ten greens haven't been enough");
        if time == 899 {
            standing = positions.iter().filter(|at| at.speed == 0.0 && at.x - 0.95 >= -6.5).count();
        }
        if time == 1050 {
            over = 40 - positions.iter().filter(|at| at.path == 0 && at.x + 0.95 < 0.0005).count();
        }
    }

    assert!(junction.path_totals().unwrap().iter().all(|totals| totals.finished == 20));
    (standing, over)
}

#[test]
fn a_bay_with_a_branch_fills_up_at_red_and_empties_at_green() {
    let (_, without) = fill_and_empty(SPLIT);
    assert!(without >= 16);
    for (width, least) in [(4.0, 11), (6.0, 16)] {
        let (standing, over) = fill_and_empty(Split { bay_width: width, ..SPLIT });
        assert!(standing >= least, "{standing} stand in a bay of {width} m");
        assert!(5 * over >= 4 * without, "{over} against {without}, in a bay of {width} m");
    }
}

/// The path only just fits two files, and all of the bay is on the far side from the turn.
const FAR_SIDE: Split =
    Split { path_width: 1.5, bay_width: 6.0, inward: 0.0, start: -30.0, ..SPLIT };

#[test]
fn a_bay_on_the_far_side_from_the_turn_costs_at_most_a_fifth_too() {
    for is_mirrored in [false, true] {
        let split = Split { is_mirrored, bay_end: 8.0, radius: 1.5, share: Some(0.3), ..FAR_SIDE };
        split.check_cost(&[6.0]);
    }
}

#[test]
fn so_does_one_that_few_or_none_turn_out_of() {
    let mix = Mix { ordinary: 3000.0, ..NOBODY };
    let long = Split { bay_start: -12.0, bay_end: 3.0, radius: 6.0, green: 100, mix, ..FAR_SIDE };
    for share in [0.0, 0.1] {
        Split { share: Some(share), seed: 341, ..long }.check_cost(&[6.0]);
    }
}

#[test]
fn those_who_wait_to_turn_do_not_keep_others_out_of_the_bay() {
    let (standing, _) = fill_and_empty(FAR_SIDE);
    assert!(standing >= 12, "{standing}");
}
