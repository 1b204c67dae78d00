//! Compares straight bays that lie to one side with the plain path between the same two ends.

use support::{dice::Dice, networks::Network, plans::*};

/// The stop line is at x = 0.
#[derive(Clone, Copy, Debug)]
struct Bay {
    /// The y of the right edge and of the left edge.
    way_in: (f64, f64),
    edges: (f64, f64),
    way_out: (f64, f64),
    /// The x where the path begins, where its bay does, and where the bay is gone again.
    start: f64,
    bay_start: f64,
    bay_end: f64,
    /// Seconds in each minute.
    green: usize,
}

impl Bay {
    fn network(self) -> Network {
        let rows = [
            (self.start, self.way_in),
            (self.bay_start - 0.5, self.way_in),
            (self.bay_start, self.edges),
            (0.0, self.edges),
            (self.bay_end, self.way_out),
            (50.0, self.way_out),
        ];
        let outline = eastward(&rows.map(|(x, (right, left))| (x, right, left)));
        unlinked(&[path(outline, light(3, 60 - self.green, 60), 3000.0)])
    }

    fn check_cost(self, seeds: i64) {
        let plain = Bay { edges: self.way_in, ..self };
        let [with, without] = [self, plain].map(|bay| bay.network().finished(seeds));
        assert!(5 * with >= 4 * without, "{with} against {without}, in {self:?}");
    }
}

const OUT_TO_ONE_SIDE: Bay = Bay {
    way_in: (-1.0, 1.0),
    edges: (-2.0, 2.0),
    way_out: (-2.0, 0.0),
    start: -80.0,
    bay_start: -6.5,
    bay_end: 3.0,
    green: 15,
};

const BESIDE_A_NARROW_PATH: Bay = Bay {
    way_in: (0.0, 1.5),
    edges: (0.0, 6.0),
    way_out: (0.0, 1.5),
    start: -80.0,
    bay_start: -10.0,
    bay_end: 0.5,
    green: 8,
};

#[test]
fn a_bay_whose_way_out_is_to_one_side_costs_at_most_a_fifth_of_the_riders() {
    OUT_TO_ONE_SIDE.check_cost(10);
}

#[test]
fn so_does_a_long_one_beside_a_narrow_path() {
    BESIDE_A_NARROW_PATH.check_cost(10);
}

/// Draws a bay on either side of a path that only just fits its files of riders.
fn check_drawn_one_sided_bay(dice: &mut Dice) {
    let (width, bay_width) = (dice.pick(&[1.2, 1.5, 1.5, 1.6, 2.3]), dice.pick(&[5.0, 6.0, 6.0]));
    let bay = Bay {
        way_in: (0.0, width),
        edges: dice.pick(&[(0.0, bay_width), (width - bay_width, width)]),
        way_out: (0.0, width),
        start: -40.0,
        bay_start: dice.pick(&[-6.5, -10.0, -12.0, -25.0]),
        bay_end: dice.pick(&[0.5, 0.5, 3.0]),
        green: dice.pick(&[6, 8, 8, 15]),
    };
    bay.check_cost(6);
}

/// Draws a bay whose way out lies along one of its edges, or halfway there.
fn check_drawn_way_out(dice: &mut Dice) {
    let width = dice.pick(&[1.5, 2.0, 2.0, 2.0, 2.5, 3.0]);
    let extra = dice.pick(&[width + 1.0, 4.0, 5.0, 6.0]) - width;
    let (side, near) = (dice.pick(&[-1.0, 1.0]), dice.pick(&[0.5, 0.5, 1.0]) * extra);
    let right = if side < 0.0 { -near } else { near - extra };
    let aside = side * near * dice.pick(&[0.5, 1.0, 1.0]);
    let bay = Bay {
        way_in: (0.0, width),
        edges: (right, right + width + extra),
        way_out: (aside, aside + width),
        start: -35.0,
        bay_start: dice.pick(&[-6.5, -6.5, -12.0]),
        bay_end: dice.pick(&[3.0, 5.0, 8.0, 16.0]),
        green: dice.pick(&[8, 15, 15]),
    };
    bay.check_cost(2);
}

#[test]
fn no_bay_on_one_side_of_a_narrow_path_costs_more_than_a_fifth() {
    for_each_seed([5, 7].into_iter(), check_drawn_one_sided_bay);
}

#[test]
fn nor_does_one_whose_way_out_is_out_of_line_with_its_way_in() {
    for_each_seed(12..18, check_drawn_way_out);
}

#[test]
#[ignore = "slow/hosts.sh runs this"]
fn nor_do_many_more() {
    for_each_seed(0..20, check_drawn_one_sided_bay);
    for_each_seed(0..48, check_drawn_way_out);
}

/// No line lasts from the way in to the way out, so riders can't see which way their neighbors go.
#[test]
fn nobody_is_wedged_into_a_short_bay_whose_way_out_is_wholly_to_one_side() {
    let short = Bay { edges: (-3.0, 3.0), bay_start: -3.0, bay_end: 2.0, ..OUT_TO_ONE_SIDE };
    for (start, way_out) in [(-25.0, (1.0, 3.0)), (-35.0, (1.0, 3.0)), (-25.0, (-3.0, -1.0))] {
        for seed in 1..=10 {
            let mut junction = Bay { start, way_out, ..short }.network().build(seed).unwrap();
            let [before, after] = [5100, 1200].map(|time| {
                junction.advance(time).unwrap();
                junction.path_totals().unwrap()[0].finished
            });
            assert!(after > before, "seed {seed} is locked, from {start} to {way_out:?}");
        }
    }
}
