//! Draws one frame as an SVG, much as a viewer would on the screen.

use crate::scene::is_track;
use stet_junction::{bike_size, stet::CallError, Bike, CyclePath, Frame, Point, Position};

pub fn draw(paths: &[CyclePath], frame: &Frame) -> Result<String, CallError> {
    let mut shapes = Vec::new();
    for path in paths {
        let left = path.outline.iter().map(|section| &section.left);
        let right = path.outline.iter().rev().map(|section| &section.right);
        shapes
            .push(format!(r##"<polygon points="{}" fill="#d9aa9a"/>"##, points(left.chain(right))));
    }
    for (path, is_green) in paths.iter().zip(&frame.is_green) {
        for (signal, &is_green) in path.signals.iter().zip(is_green) {
            let section = &path.outline[signal.stop_line];
            let ends = points([&section.left, &section.right].into_iter());
            let color = if is_green { "green" } else { "red" };
            shapes
                .push(format!(r#"<polyline points="{ends}" stroke="{color}" stroke-width="5"/>"#));
        }
    }
    for position in &frame.positions {
        shapes.push(rider(position)?);
    }

    let mut lasting = frame.blockages.iter().filter(|spell| spell.until.is_none());
    let caption =
        if lasting.any(|spell| is_track(spell.blocked_path) || is_track(spell.queuing_path)) {
            "blocked"
        } else {
            "clear"
        };
    Ok(format!(
        r##"<svg xmlns="http://www.w3.org/2000/svg" width="1200" height="560">
<rect width="1200" height="560" fill="#eef0e6"/>
{}
<text x="20" y="36" font-family="sans-serif" font-size="22">{} s: the track is {caption}</text>
</svg>"##,
        shapes.join("\n"),
        frame.time / 10,
    ))
}

const PIXELS_PER_METER: f64 = 20.0;

fn to_screen(x: f64, y: f64) -> (f64, f64) {
    (560.0 + x * PIXELS_PER_METER, 280.0 - y * PIXELS_PER_METER)
}

fn points<'a>(points: impl Iterator<Item = &'a Point>) -> String {
    let places = points.map(|point| to_screen(point.x, point.y));
    places.map(|(x, y)| format!("{x:.1},{y:.1}")).collect::<Vec<_>>().join(" ")
}

fn rider(position: &Position) -> Result<String, CallError> {
    let (length, width) = bike_size(position.bike)?;
    let (rx, ry) = (length * PIXELS_PER_METER / 2.0, width * PIXELS_PER_METER / 2.0);
    let (x, y) = to_screen(position.x, position.y);
    let degrees = -position.heading.to_degrees();
    let color = match position.bike {
        Bike::Ordinary => "#37474f",
        Bike::Electric => "#1976d2",
        Bike::Cargo => "#e08a00",
    };
    Ok(format!(
        r#"<g transform="translate({x:.1},{y:.1}) rotate({degrees:.1})">
  <ellipse rx="{rx}" ry="{ry}" fill="{color}"/><circle cx="3" r="3" fill="white"/>
</g>"#
    ))
}
