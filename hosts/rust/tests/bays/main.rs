//! Compares how many riders a path gets through from a long queue, with and without a bay.

mod one_sided;
mod straight;
mod turning;
