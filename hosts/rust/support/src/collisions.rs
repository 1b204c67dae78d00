//! Measures how far two bikes overlap on the plan, at whatever angles they're drawn.

use stet_junction::{bike_size, CyclePath, Frame, Position};

/// Bikes may be drawn this far into each other, around a bend or at a slanted section.
pub const MOST_OVERLAP: f64 = 0.1;

type Place = (f64, f64);

/// A convex shape's corners, counterclockwise.
type Polygon = Vec<Place>;

/// Returns each two riders whose bikes are near enough to touch, in the frame's order.
pub fn near_pairs(frame: &Frame) -> impl Iterator<Item = (&Position, &Position)> {
    let pairs = frame
        .positions
        .iter()
        .enumerate()
        .flat_map(|(index, b)| frame.positions[..index].iter().map(move |a| (a, b)));
    pairs.filter(|(a, b)| (a.x - b.x).hypot(a.y - b.y) < 3.0)
}

/// Takes the whole of each bike, on its outline or off it.
pub fn check_overlaps(frame: &Frame, allowed: impl Fn(&Position, &Position) -> f64) {
    for (a, b) in near_pairs(frame) {
        let overlap = depth_of_overlap(a, b);
        assert!(overlap <= allowed(a, b), "at {}, {a:?} was {overlap} m into {b:?}", frame.time);
    }
}

/// Counts only the parts of the bikes that are over their own outlines. A bike sticks out of its
/// outline at either end, and where it cuts a corner.
pub fn overlap(a: &Position, b: &Position, paths: &[CyclePath]) -> f64 {
    thickness_over(intersection(&footprint(a), &footprint(b)), [&paths[a.path], &paths[b.path]])
}

/// How far one bike would have to move to be clear of another. It's negative if they're apart.
fn depth_of_overlap(a: &Position, b: &Position) -> f64 {
    let reach = |own: &Polygon, other: &Polygon| {
        let deepest = |edge| other.iter().map(|&at| depth(at, edge)).fold(f64::MIN, f64::max);
        edges(own).map(deepest).fold(f64::MAX, f64::min)
    };
    let (a, b) = (footprint(a), footprint(b));
    reach(&a, &b).min(reach(&b, &a))
}

/// How far a bike is into another path, where it's over its own too.
pub fn depth_in(rider: &Position, other: usize, paths: &[CyclePath]) -> f64 {
    thickness_over(footprint(rider), [&paths[other], &paths[rider.path]])
}

/// The corners of the places where two outlines overlap.
pub fn shared_corners(a: &CyclePath, b: &CyclePath) -> Vec<Place> {
    pieces(a).flat_map(|own| pieces(b).flat_map(move |other| intersection(&own, &other))).collect()
}

fn thickness_over(shape: Polygon, paths: [&CyclePath; 2]) -> f64 {
    let mut parts = vec![shape];
    for path in paths {
        parts.retain(|part| !part.is_empty());
        parts = parts
            .iter()
            .flat_map(|part| pieces(path).map(|piece| intersection(part, &piece)))
            .collect();
    }
    parts.iter().map(thickness).fold(0.0, f64::max)
}

fn footprint(rider: &Position) -> Polygon {
    let (length, width) = bike_size(rider.bike).unwrap();
    let (sin, cos) = rider.heading.sin_cos();
    let corner = |(ahead, left): Place| {
        let (ahead, left) = (ahead * length, left * width);
        (rider.x + ahead * cos - left * sin, rider.y + ahead * sin + left * cos)
    };
    [(-0.5, -0.5), (0.5, -0.5), (0.5, 0.5), (-0.5, 0.5)].map(corner).into()
}

fn pieces(path: &CyclePath) -> impl Iterator<Item = Polygon> + '_ {
    path.outline.windows(2).map(|ends| {
        let corners = [&ends[0].right, &ends[1].right, &ends[1].left, &ends[0].left];
        corners.map(|corner| (corner.x, corner.y)).into()
    })
}

fn edges(polygon: &Polygon) -> impl Iterator<Item = (Place, Place)> + '_ {
    (0..polygon.len()).map(|at| (polygon[at], polygon[(at + 1) % polygon.len()]))
}

/// How far a place is to the left of an edge.
fn depth(place: Place, (from, to): (Place, Place)) -> f64 {
    let (dx, dy) = (to.0 - from.0, to.1 - from.1);
    (dx * (place.1 - from.1) - dy * (place.0 - from.0)) / dx.hypot(dy)
}

fn intersection(a: &Polygon, b: &Polygon) -> Polygon {
    edges(b).fold(a.clone(), |rest, edge| {
        let mut kept = vec![];
        for (from, to) in edges(&rest) {
            let (from_depth, to_depth) = (depth(from, edge), depth(to, edge));
            if from_depth > 0.0 {
                kept.push(from);
            }
            if (from_depth > 0.0) != (to_depth > 0.0) {
                let part = from_depth / (from_depth - to_depth);
                kept.push((from.0 + (to.0 - from.0) * part, from.1 + (to.1 - from.1) * part));
            }
        }
        kept
    })
}

fn thickness(polygon: &Polygon) -> f64 {
    let height = |edge| polygon.iter().map(|&corner| depth(corner, edge).abs()).fold(0.0, f64::max);
    edges(polygon).filter(|(from, to)| from != to).map(height).reduce(f64::min).unwrap_or(0.0)
}
