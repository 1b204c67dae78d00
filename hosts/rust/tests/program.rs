//! Runs the built caller.

use std::process::{Command, Output};

fn run(arguments: &[&str]) -> Output {
    Command::new(env!("CARGO_BIN_EXE_waiting_area")).args(arguments).output().unwrap()
}

#[test]
fn a_wider_waiting_area_serves_the_same_riders_better() {
    let table = String::from_utf8(run(&[]).stdout).unwrap();
    let numbers = |line: &str| line.split(' ').filter_map(|word| word.parse().ok()).collect();
    let rows: Vec<Vec<f64>> = table.lines().skip(1).map(numbers).collect();
    let (narrow, wide) = (&rows[0], &rows[3]);
    assert_eq!((narrow[0], wide[0]), (2.0, 5.0));
    assert_eq!(narrow[1], wide[1], "riders");
    assert!(narrow[2] > 10.0 * wide[2], "missed greens:\n{table}");
    assert!(narrow[3] > 10.0 * wide[3], "time blocked:\n{table}");
}

#[test]
fn the_picture_shows_whether_the_queue_spills_over() {
    for (width, caption) in [("2", "the track is blocked"), ("5", "the track is clear")] {
        let svg = String::from_utf8(run(&[width, "284"]).stdout).unwrap();
        assert!(svg.contains(caption) && svg.matches("<ellipse").count() > 10, "{svg}");
    }
}

#[test]
fn an_impossible_width_is_explained() {
    let output = run(&["0.8", "10"]);
    assert_eq!(output.status.code(), Some(1));
    assert_eq!(output.stderr, b"path 0 is too narrow for cargo bikes\n");
}
