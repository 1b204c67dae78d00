import ./units { Millimeters }

// A part of a path's width. Sideways positions grow toward the riders' left.
pub data Span { right: Millimeters, left: Millimeters }

pub fn Span.width(self) -> Millimeters { @left - @right }

pub fn Span.middle(self) -> Millimeters { @right + @width() / 2 }

pub fn Span.contains(self, other: Span) -> Bool { @right <= other.right and other.left <= @left }

// Returns how far another span reaches beyond this one, on the side where that's farther.
pub fn Span.overhang(self, other: Span) -> Millimeters {
  max(max(@right - other.right, other.left - @left), 0)
}

// The result has a negative width if the two have nothing in common.
pub fn Span.intersection(self, other: Span) -> Span {
  Span { right: max(@right, other.right), left: min(@left, other.left) }
}

// Returns how much of this span's width another lacks.
pub fn Span.lost_to(self, other: Span) -> Millimeters { @width() - @intersection(other).width() }

// Spans that only touch don't overlap.
pub fn Span.overlaps(self, other: Span) -> Bool { @right < other.left and other.right < @left }

// Returns the least span that contains both.
pub fn Span.hull(self, other: Span) -> Span {
  Span { right: min(@right, other.right), left: max(@left, other.left) }
}

pub fn Span.widened(self, each_side: Millimeters) -> Span {
  Span { right: @right - each_side, left: @left + each_side }
}

// Returns the least shift to the left that has one of two spans lie within the other.
pub fn Span.shift_to(self, other: Span) -> Millimeters {
  (by_right, by_left) = (other.right - @right, other.left - @left)
  0.clamp(min(by_right, by_left), max(by_right, by_left))
}

pub fn Span.shifted(self, leftward: Millimeters) -> Span {
  Span { right: @right + leftward, left: @left + leftward }
}
