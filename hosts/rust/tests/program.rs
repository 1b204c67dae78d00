//! Runs the built caller, and the example in README.md.

use std::process::{Command, Output};
use stet_junction::Junction;
use waiting_area::scene;

fn run(arguments: &[&str]) -> Output {
    Command::new(env!("CARGO_BIN_EXE_waiting_area")).args(arguments).output().unwrap()
}

fn table_rows(arguments: &[&str]) -> Vec<Vec<f64>> {
    let table = String::from_utf8(run(arguments).stdout).unwrap();
    let numbers = |line: &str| line.split(' ').filter_map(|word| word.parse().ok()).collect();
    table.lines().skip(1).map(numbers).collect()
}

#[test]
fn a_wider_waiting_area_serves_the_same_riders_better() {
    let rows = table_rows(&[]);
    let (narrow, wide) = (&rows[0], &rows[3]);
    assert_eq!((narrow[0], wide[0]), (2.0, 5.0));
    assert_eq!(narrow[1], wide[1], "riders");
    assert!(narrow[2] > 10.0 * wide[2], "missed greens: {rows:?}");
    assert!(narrow[3] > 10.0 * wide[3], "time blocked: {rows:?}");

    // A change in how riders behave shows up here first.
    let results: Vec<_> = rows.iter().map(|row| (row[2] as u32, row[3] as u32)).collect();
    assert_eq!(results, [(3252, 2176), (267, 938), (115, 281), (37, 46), (37, 45)]);
}

#[test]
fn the_time_blocked_is_as_long_as_a_viewer_sees_the_queue_on_the_track() {
    for row in table_rows(&[]) {
        let mut junction = Junction::new(&scene::paths(row[0]), 1).unwrap();
        let frames = (0..36_000).map(|_| junction.advance(1).unwrap());
        let blocked = frames.filter(|frame| {
            frame.blockages.iter().any(|spell| spell.queuing_path == 0 && spell.until.is_none())
        });
        assert_eq!(row[3], (blocked.count() / 10) as f64, "at {} m", row[0]);
    }
}

#[test]
fn the_picture_shows_whether_the_queue_spills_over() {
    for (width, caption) in [("2", "the track is blocked"), ("5", "the track is clear")] {
        let svg = String::from_utf8(run(&[width, "284"]).stdout).unwrap();
        assert!(svg.contains(caption) && svg.matches("<ellipse").count() > 10, "{svg}");
    }
}

#[test]
fn a_wider_waiting_area_does_better_where_riders_turn_into_it_and_the_picture_has_the_turn() {
    let rows = table_rows(&["turn"]);
    let (narrow, wide) = (&rows[0], &rows[4]);
    assert!(wide[1] > 870.0, "some 100 turn in, besides the 804 from the west: {rows:?}");
    assert!(narrow[2] > 10.0 * wide[2] && narrow[3] > 5.0 * wide[3], "{rows:?}");

    let svg = String::from_utf8(run(&["turn", "2", "284"]).stdout).unwrap();
    assert!(svg.contains("the track is blocked") && svg.matches("<polygon").count() == 4, "{svg}");
}

#[test]
fn an_impossible_width_is_explained() {
    let output = run(&["0.8", "10"]);
    assert_eq!(output.status.code(), Some(1));
    assert_eq!(output.stderr, b"path 0 is too narrow for cargo bikes\n");
}

#[test]
fn the_example_in_the_readme_runs_as_shown() {
    let readme = include_str!("../../../README.md");
    assert!(readme.contains(&format!("```rust\n{}```", include_str!("../src/bin/compare.rs"))));

    let output = Command::new(env!("CARGO_BIN_EXE_compare")).output().unwrap();
    let printed = String::from_utf8(output.stdout).unwrap();
    let indented: String = printed.lines().map(|line| format!("    {line}\n")).collect();
    assert!(readme.contains(&format!("It prints:\n\n{indented}\n")), "{printed}");
}
