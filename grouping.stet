// Puts surfaces in an order in which neighbors in space are neighbors in the list.
//
// A surface's place in that order is its *slot*. A *group* is a run of slots that starts at a
// multiple of its size, which is `leaf_size` times a power of two. So there's no tree to store.

// The size of the smallest group.
pub const leaf_size = 32

// Groups are distant if the gap between them is more than this share of the smaller one's diagonal.
const min_gap = 0.1

// The center of a surface. Any unit of length will do.
pub data Position { x: F64, y: F64, z: F64 }

pub fn Position.is_finite(self) -> Bool { @x.is_finite() and @y.is_finite() and @z.is_finite() }

type Axis = x | y | z

fn Position.along(self, axis: Axis) -> F64 {
  match axis {
    :x => @x
    :y => @y
    :z => @z
  }
}

// The smallest box around some positions.
type Bounds { low: Position, high: Position }

fn Bounds.around(positions: [Position]) -> Bounds {
  require positions.size > 0

  var low = positions[0], high = positions[0]
  for at in positions {
    low = Position { x: min(low.x, at.x), y: min(low.y, at.y), z: min(low.z, at.z) }
    high = Position { x: max(high.x, at.x), y: max(high.y, at.y), z: max(high.z, at.z) }
  }

  Bounds { low, high }
}

fn Bounds.extent(self, axis: Axis) -> F64 { @high.along(axis) - @low.along(axis) }

fn Bounds.longest_axis(self) -> Axis {
  longer: Axis = if @extent(:y) > @extent(:x) { :y } else { :x }
  if @extent(:z) > @extent(longer) { :z } else { longer }
}

fn Bounds.diagonal(self) -> F64 { @extent(:x).hypot(@extent(:y)).hypot(@extent(:z)) }

// The distance between the nearest points of two boxes.
fn Bounds.gap(self, other: Bounds) -> F64 {
  var gap = 0.0
  for axis in Axis.all {
    apart =
      max(@low.along(axis) - other.high.along(axis), other.low.along(axis) - @high.along(axis))
    if apart > 0.0 { gap = gap.hypot(apart) }
  }

  gap
}

// Says whether two groups are far enough apart that their exchange is likely to be smooth.
pub fn are_distant(a: [Position], b: [Position]) -> Bool {
  require a.size > 0, b.size > 0

  (first, second) = (Bounds.around(a), Bounds.around(b))
  first.gap(second) > min_gap * min(first.diagonal(), second.diagonal())
}

// Returns the number of the surface in each slot.
pub fn order_by_position(positions: [Position]) -> List<Size> {
  claim result.size == positions.size
  claim every surface in 0..positions.size { result.has(surface) }

  var order = List<Size>.filled_by(positions.size, surface => surface)

  // Each pass sorts every group along its longest side, which separates the group's two halves.
  var size = leaf_size
  while size < order.size { size *= 2 }
  spec all = order
  while size > leaf_size {
    invariant is_permutation(order, all)

    for start in 0..order.size by size {
      invariant is_permutation(order, all)

      edit group = order[start..min(start + size, order.size)]
      axis = Bounds.around(group.map(surface => positions[surface])).longest_axis()
      group.sort_by(surface => positions[surface].along(axis))
    }

    size /= 2
  }

  order
}
