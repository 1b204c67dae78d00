# Bicycles at the Junction

A library, for a viewer written in Rust, that simulates cyclists at a junction without fixed lanes.
