// Puts surfaces in an order in which neighbors in space are neighbors in the list.
//
// The order is cut into *patches*, none of which goes round the corner of a flat panel. A patch is
// a run of *leaves*, and only its last leaf can be short.

import parallel
import ./panels
import ./position { Bounds, Position }

pub const leaf_size = 16

pub data Grouping {
  order: List<Size>,   // The surfaces' numbers.
  bounds: List<Size>,  // Where each patch starts in the order, and then where the last one ends.
}

pub fn Grouping.patch_count(self) -> Size { @bounds.size - 1 }

pub fn Grouping.patch(self, number: Size) -> [Size] { @order[@bounds[number]..@bounds[number + 1]] }

// Groups surfaces into patches of at most `patch_size`.
pub fn group(positions: [Position], patch_size: Size) -> Grouping {
  require patch_size >= leaf_size, patch_size % leaf_size == 0

  claim result.order.size == positions.size
  tested claim every surface in 0..positions.size { result.order.has(surface) }

  labels = panels.labels(positions)
  var order = List<Size>.filled_by(positions.size, surface => surface)

  // The panels go from last to first, so that a tile's columns usually have the lower numbers.
  // Closures tend to do more work on the first of a pair, and `sheet` shares the work on a column.
  order.sort_by_int(surface => -labels[surface])

  var panel_bounds: List<Size> = [0]
  for at in 1..=order.size {
    if at == order.size or labels[order[at]] != labels[order[at - 1]] { panel_bounds.push(at) }
  }

  sizes = parallel.map_parts(
    edit order,
    panel_bounds,
    (_, edit panel) => arrange(edit panel, positions, patch_size),
  )

  var bounds: List<Size> = [0]
  for size in sizes.flatten() { bounds.push(bounds[bounds.size - 1] + size) }
  parallel.parts(edit order, bounds, (_, edit patch) => {
    _ = arrange(edit patch, positions, leaf_size)
  })

  Grouping { order, bounds }
}

// Sorts a group into as few compact parts of at most `part_size` as it can, and returns their
// sizes.
fn arrange(edit group: [Size], positions: [Position], part_size: Size) -> List<Size> {
  if group.size <= part_size { return [group.size] }

  bounds = Bounds.around(group.map(surface => positions[surface]))
  axis = bounds.longest_axis()
  group.sort_by(surface => positions[surface].along(axis))

  // Square parts would lie in this many strips across the longest side. The cut goes between two.
  parts = group.size.ceil_div(part_size)
  aspect = bounds.extent(axis) / bounds.breadth(axis)
  strips = (F64(parts) * aspect).sqrt().round().to_int_clamped(2, parts)
  first_parts = (parts * (strips / 2) + strips / 2) / strips
  cut = (group.size.ceil_div(leaf_size) * first_parts).ceil_div(parts) * leaf_size

  // allow(may-not-terminate): each side of the cut has some of the parts, and about half of them
  first = arrange(edit group[..cut], positions, part_size)
  first + arrange(edit group[cut..], positions, part_size)
}
