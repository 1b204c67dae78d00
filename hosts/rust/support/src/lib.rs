//! What the test suites share: layouts to ride, and judges that go only by what a viewer would see.

pub mod bay;
pub mod calm;
pub mod collisions;
pub mod crowd;
pub mod dice;
pub mod networks;
pub mod party;
pub mod plans;
mod tally;
pub mod watch;
