//! Checks that the figures are fit for comparing one layout with another.

mod bays;
mod blocked_time;
#[path = "../crowds/calm.rs"]
mod calm;
mod cuts;
#[path = "../dice/mod.rs"]
mod dice;
mod forks;
#[allow(dead_code)]
#[path = "../turns/networks.rs"]
mod networks;
mod plans;
mod shaking;
mod shut_crossings;
mod surprises;
mod surveys;
