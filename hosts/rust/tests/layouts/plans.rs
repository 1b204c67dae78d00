//! The parts that the other modules draw their layouts from.

use stet_junction::*;

/// Each row has an x, and the y of the right edge and of the left edge there.
pub fn eastward(rows: &[(f64, f64, f64)]) -> Vec<Section> {
    let section =
        |&(x, right, left)| Section { left: Point { x, y: left }, right: Point { x, y: right } };
    rows.iter().map(section).collect()
}

pub fn along_axis(xs: &[f64], width: f64) -> Vec<Section> {
    xs.iter().flat_map(|&x| eastward(&[(x, -width / 2.0, width / 2.0)])).collect()
}

/// A light that's green between these seconds of each minute.
pub fn light(stop_line: usize, from: usize, until: usize) -> Option<Signal> {
    let greens = vec![Green { start: 10 * from, duration: 10 * (until - from) }];
    Some(Signal { stop_line, cycle: 600, greens })
}

pub fn path(outline: Vec<Section>, light: Option<Signal>, per_hour: f64) -> CyclePath {
    let (ordinary, electric, cargo) = (0.65 * per_hour, 0.3 * per_hour, 0.05 * per_hour);
    let mix = Mix { ordinary, electric, cargo, in_pairs: 0.2 };
    CyclePath { outline, signals: light.into_iter().collect(), priority: 0, mix }
}
