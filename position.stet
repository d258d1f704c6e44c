// Points in space, and the boxes around them.

// Groups are distant if the gap between them is more than this share of the smaller one's diagonal.
const min_gap = 0.1

// The center of a surface. Any unit of length will do.
pub data Position { x: F64, y: F64, z: F64 }

pub fn Position.is_finite(self) -> Bool { @x.is_finite() and @y.is_finite() and @z.is_finite() }

internal fn Position.minus(self, other: Position) -> Position {
  Position { x: @x - other.x, y: @y - other.y, z: @z - other.z }
}

internal fn Position.dot(self, other: Position) -> F64 {
  @x * other.x + @y * other.y + @z * other.z
}

internal fn Position.cross(self, other: Position) -> Position {
  Position {
    x: @y * other.z - @z * other.y,
    y: @z * other.x - @x * other.z,
    z: @x * other.y - @y * other.x,
  }
}

internal fn Position.length(self) -> F64 { @x.hypot(@y).hypot(@z) }

pub type Axis = x | y | z

internal fn Position.along(self, axis: Axis) -> F64 {
  match axis {
    :x => @x
    :y => @y
    :z => @z
  }
}

// The smallest box around some positions.
pub type Bounds { low: Position, high: Position }

pub fn Bounds.around(positions: [Position]) -> Bounds {
  require positions.size > 0

  var low = positions[0], high = positions[0]
  for at in positions {
    low = Position { x: min(low.x, at.x), y: min(low.y, at.y), z: min(low.z, at.z) }
    high = Position { x: max(high.x, at.x), y: max(high.y, at.y), z: max(high.z, at.z) }
  }

  Bounds { low, high }
}

pub fn Bounds.extent(self, axis: Axis) -> F64 { @high.along(axis) - @low.along(axis) }

pub fn Bounds.longest_axis(self) -> Axis {
  longer: Axis = if @extent(:y) > @extent(:x) { :y } else { :x }
  if @extent(:z) > @extent(longer) { :z } else { longer }
}

// The size of the box across an axis.
pub fn Bounds.breadth(self, axis: Axis) -> F64 {
  match axis {
    :x => @extent(:y).hypot(@extent(:z))
    :y => @extent(:x).hypot(@extent(:z))
    :z => @extent(:x).hypot(@extent(:y))
  }
}

fn Bounds.diagonal(self) -> F64 { @high.minus(@low).length() }

// The distance between the nearest points of two boxes.
fn Bounds.gap(self, other: Bounds) -> F64 {
  var gap = 0.0
  for axis in Axis.all {
    apart =
      max(@low.along(axis) - other.high.along(axis), other.low.along(axis) - @high.along(axis))
    if apart > 0.0 { gap = gap.hypot(apart) }
  }

  gap
}

// Says whether two groups are far enough apart that their exchange is likely to be smooth.
pub fn are_distant(a: [Position], b: [Position]) -> Bool {
  require a.size > 0, b.size > 0

  (first, second) = (Bounds.around(a), Bounds.around(b))
  first.gap(second) > min_gap * min(first.diagonal(), second.diagonal())
}
