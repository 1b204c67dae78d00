//! Sends a crowd through the network that the tests draw from a seed, and panics at the first rule
//! that it breaks. README.md's known faults name some seeds that do.

use std::{env, error::Error};

fn main() -> Result<(), Box<dyn Error>> {
    let seed = env::args().nth(1).ok_or("usage: run_crowd SEED")?.parse()?;
    support::crowd::run_crowd(seed);
    println!("everyone got through unharmed");
    Ok(())
}
