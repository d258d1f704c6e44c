// Points in space, and the boxes around them.

// Groups are distant if the gap between them is more than this many of the smaller one's diagonals.
const min_gap = 1.0

// The center of a surface. Any unit of length will do.
pub data Position { x: F64, y: F64, z: F64 }

pub fn Position.is_finite(self) -> Bool { @x.is_finite() and @y.is_finite() and @z.is_finite() }

internal fn Position.minus(self, other: Position) -> Position {
  Position { x: @x - other.x, y: @y - other.y, z: @z - other.z }
}

internal fn Position.dot(self, other: Position) -> F64 {
  @x * other.x + @y * other.y + @z * other.z
}

internal fn Position.cross(self, other: Position) -> Position {
  Position {
    x: @y * other.z - @z * other.y,
    y: @z * other.x - @x * other.z,
    z: @x * other.y - @y * other.x,
  }
}

internal fn Position.length(self) -> F64 { @x.hypot(@y).hypot(@z) }

pub type Axis = x | y | z

internal fn Position.along(self, axis: Axis) -> F64 {
  match axis {
    :x => @x
    :y => @y
    :z => @z
  }
}

// The smallest box around some positions.
pub type Bounds { low: Position, high: Position }

pub fn Bounds.around(positions: [Position]) -> Bounds {
  require positions.size > 0

  var low = positions[0], high = positions[0]
  for at in positions {
    low = Position { x: min(low.x, at.x), y: min(low.y, at.y), z: min(low.z, at.z) }
    high = Position { x: max(high.x, at.x), y: max(high.y, at.y), z: max(high.z, at.z) }
  }

  Bounds { low, high }
}

pub fn Bounds.extent(self, axis: Axis) -> F64 { @high.along(axis) - @low.along(axis) }

pub fn Bounds.longest_axis(self) -> Axis {
  longer: Axis = if @extent(:y) > @extent(:x) { :y } else { :x }
  if @extent(:z) > @extent(longer) { :z } else { longer }
}

// The size of the box across an axis.
pub fn Bounds.breadth(self, axis: Axis) -> F64 {
  match axis {
    :x => @extent(:y).hypot(@extent(:z))
    :y => @extent(:x).hypot(@extent(:z))
    :z => @extent(:x).hypot(@extent(:y))
  }
}

// Says whether two groups are far enough apart that their exchange is likely to be smooth.
pub inline fn Bounds.is_distant(self, other: Bounds) -> Bool {
  gap = Position {
    x: gap_between(@low.x - other.high.x, other.low.x - @high.x),
    y: gap_between(@low.y - other.high.y, other.low.y - @high.y),
    z: gap_between(@low.z - other.high.z, other.low.z - @high.z),
  }

  (first, second) = (@high.minus(@low), other.high.minus(other.low))
  squared = gap.dot(gap) / (min_gap * min_gap)
  squared > first.dot(first) or squared > second.dot(second)
}

inline fn gap_between(above: F64, below: F64) -> F64 {
  apart = if above > below { above } else { below }
  if apart > 0.0 { apart } else { 0.0 }
}
