//! The junction that the caller studies, and how it's drawn.

pub mod picture;
pub mod scene;
