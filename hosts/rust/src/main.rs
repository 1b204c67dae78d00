//! Compares waiting areas of several widths over the same rush hour, or draws one of them.
//! Given `turn` first, it does that for a junction where riders also turn into the waiting area.

use std::{collections::HashSet, env, error::Error, process::ExitCode};
use stet_junction::{Frame, Junction};
use waiting_area::picture;
use waiting_area::scene::{self, Scene};

const SEED: i64 = 1;
const TENTHS_PER_HOUR: usize = 36_000;

/// How long the queue stood across either half of the track. It's often across both at once.
fn tenths_blocked(frame: &Frame) -> usize {
    let spells = frame.blockages.iter().filter(|spell| {
        scene::is_track(spell.blocked_path) && !scene::is_track(spell.queuing_path)
    });
    let times = spells.flat_map(|spell| spell.since..spell.until.unwrap_or(frame.time + 1));
    times.collect::<HashSet<_>>().len()
}

fn start(scene: &Scene) -> Result<Junction, Box<dyn Error>> {
    Ok(Junction::with_links(&scene.paths, &scene.branches, &scene.joins, SEED)?)
}

fn compare(scene_for: fn(f64) -> Scene) -> Result<(), Box<dyn Error>> {
    println!("width  riders  missed greens  track blocked");
    for width in [2.0, 3.0, 4.0, 5.0, 6.0] {
        let mut junction = start(&scene_for(width))?;
        let frame = junction.advance(TENTHS_PER_HOUR)?;
        let totals = &junction.path_totals()?[0];
        let riders = totals.outside + totals.riding + totals.finished;
        let blocked = tenths_blocked(&frame) / 10;
        println!("{width:3.1} m  {riders:6}  {:13}  {blocked:11} s", totals.missed_greens);
    }
    Ok(())
}

fn draw(scene: Scene, seconds: u32) -> Result<(), Box<dyn Error>> {
    let frame = start(&scene)?.advance(usize::try_from(u64::from(seconds) * 10)?)?;
    println!("{}", picture::draw(&scene.paths, &frame)?);
    Ok(())
}

fn run(arguments: &[String]) -> Result<(), Box<dyn Error>> {
    let (scene_for, rest): (fn(f64) -> Scene, _) = match arguments {
        [first, rest @ ..] if first == "turn" => (scene::with_turn, rest),
        _ => (scene::straight_on, arguments),
    };
    match rest {
        [] => compare(scene_for),
        [width, seconds] => draw(scene_for(width.parse()?), seconds.parse()?),
        _ => Err("usage: waiting_area [turn] [WIDTH SECONDS]".into()),
    }
}

fn main() -> ExitCode {
    match run(&env::args().skip(1).collect::<Vec<_>>()) {
        Ok(()) => ExitCode::SUCCESS,
        Err(error) => {
            eprintln!("{error}");
            ExitCode::FAILURE
        }
    }
}
