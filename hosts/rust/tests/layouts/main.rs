//! Checks that the figures are fit for comparing one layout with another.

mod blocked_time;
mod cuts;
mod forks;
mod shaking;
mod shut_crossings;
mod surprises;
mod surveys;
