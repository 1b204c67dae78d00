//! What a Rust caller sees of the library.

use stet_junction::*;

fn straight(length: f64, width: f64) -> CyclePath {
    let section = |x| Section { left: Point { x, y: width }, right: Point { x, y: 0.0 } };
    CyclePath::with_defaults(vec![section(0.0), section(length)])
}

#[test]
fn a_rider_moves_along_the_path() {
    let mut junction = Junction::new(&[straight(50.0, 2.0)], 1).unwrap();
    let rider = junction.add_rider(0, Bike::Ordinary, 5.0).unwrap();
    let frame = junction.advance(20).unwrap();
    assert_eq!(frame.positions[0].rider, rider);
    assert!((frame.positions[0].x - 9.05).abs() < 1e-9);
}

#[test]
fn a_refusal_arrives_as_a_problem_with_a_message() {
    let mut junction = Junction::new(&[straight(50.0, 0.9)], 1).unwrap();
    let error = junction.add_rider(0, Bike::Cargo, 4.0).unwrap_err();
    assert!(matches!(error, stet::Error::Failed(Problem::TooNarrow { path: 0, .. })));
    assert_eq!(error.to_string(), "path 0 is too narrow for cargo bikes");
}

#[test]
fn a_refusal_of_an_outline_or_a_stop_line_says_what_to_mend() {
    let refusal = |path| Junction::new(&[straight(50.0, 2.0), path], 1).unwrap_err().to_string();
    assert_eq!(
        refusal(CyclePath::with_defaults(vec![])),
        "path 1 has to lead forward from section 0, with its left edge on the left"
    );

    let signals = vec![Signal { stop_line: 2, cycle: 600, greens: vec![] }];
    assert_eq!(
        Junction::new(&[CyclePath { signals, ..straight(50.0, 2.0) }], 1).unwrap_err().to_string(),
        "signal 0 of path 0 has to be at one of its sections, after earlier signals"
    );
}

#[test]
fn a_refusal_of_a_link_or_a_route_names_the_path_at_fault() {
    // Each of these begins at path 0's first section, and path 0's second is 10 m on.
    let paths = [10.0, 20.0, 30.0].map(|length| straight(length, 2.0));
    let branch = |path, section| Branch { path, off: 0, section, share: 0.6 };
    let build = |branches: &[Branch]| Junction::with_links(&paths, branches, &[], 1);
    assert_eq!(
        build(&[branch(1, 1)]).unwrap_err().to_string(),
        "path 1 has to be linked to a section of another path, within 4 cm of its own"
    );
    assert_eq!(
        build(&[branch(1, 0), branch(2, 0)]).unwrap_err().to_string(),
        "the share of path 2 brings those at its section to more than 1"
    );

    let mut junction = build(&[branch(1, 0)]).unwrap();
    assert_eq!(
        junction.add_rider(1, Bike::Ordinary, 5.0).unwrap_err().to_string(),
        "path 1 is a branch, so nobody can start on it"
    );
    assert_eq!(
        junction.add_rider_via(0, &[0], Bike::Ordinary, 5.0).unwrap_err().to_string(),
        "path 0 isn't a branch along the rider's route"
    );
}

#[test]
fn a_number_out_of_range_is_refused_and_the_junction_still_works() {
    let mut junction = Junction::new(&[straight(50.0, 2.0)], 1).unwrap();
    for bad in [f64::NAN, f64::INFINITY, -1e8, 1e8] {
        assert!(matches!(Junction::new(&[straight(bad, 2.0)], 1), Err(stet::Error::Call(_))));
        assert!(matches!(junction.add_rider(0, Bike::Cargo, bad), Err(stet::Error::Call(_))));
    }
    assert_eq!(junction.add_rider(0, Bike::Cargo, 4.0).unwrap(), 0);
}

#[test]
fn a_light_takes_new_times_and_keeps_them_when_others_are_refused() {
    let signals = vec![Signal { stop_line: 1, cycle: 600, greens: vec![] }];
    let mut junction = Junction::new(&[CyclePath { signals, ..straight(50.0, 2.0) }], 1).unwrap();
    junction.set_signal_times(0, 0, 400, &[Green { start: 0, duration: 100 }]).unwrap();

    let mut refusal = |path, light| junction.set_signal_times(path, light, 600, &[]).unwrap_err();
    assert_eq!(refusal(1, 0).to_string(), "there's no path 1");
    assert_eq!(refusal(0, 1).to_string(), "light 1 of path 0 doesn't exist");
    assert!(matches!(junction.set_signal_times(0, 0, 0, &[]), Err(stet::Error::Call(_))));
    assert_eq!(junction.advance(400).unwrap().is_green, [[true]]);
}
