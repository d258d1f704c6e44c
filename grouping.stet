// Puts surfaces in an order in which neighbors in space are neighbors in the list.
//
// The order is cut into *patches*, none of which goes round the corner of a flat panel. A patch is
// a run of *leaves*, and only its last leaf can be short.

import parallel
import ./panels
import ./position { Bounds, Position }

pub const leaf_size = 16

// Far more than there's memory for a table of.
pub const max_surfaces = 1 << 28

type PartSize = Size where it >= leaf_size

pub type Grouping {
  pub readonly order: List<Size>,  // The surfaces' numbers.
  // Where each patch starts in the order, and then where the last one ends.
  pub readonly bounds: List<Size>,
} where bounds.size > 0
  // Every surface has exactly one place in the order, and every place is in exactly one patch.
  claim is_permutation(@order, List<Size>.filled_by(@order.size, surface => surface))
  claim every surface in 0..@order.size { @order.has(surface) }
  claim @order.all(surface => surface < @order.size)
  claim are_cuts(@bounds, @order.size, @order.size) and @order.size <= max_surfaces

// They rise from zero to `size`, by at most `most` at a time.
spec fn are_cuts(bounds: [Size], size: Int, most: Int) -> Bool {
  bounds.size > 0
    and bounds[0] == 0
    and bounds[bounds.size - 1] == size
    and (every k in 1..bounds.size { 0 < bounds[k] - bounds[k - 1] <= most })
    and every bound in bounds { bound <= size }
}

pub fn Grouping.patch_count(self) -> Size { @bounds.size - 1 }

pub fn Grouping.patch(self, number: Size) -> [Size] {
  require number < @patch_count()

  @order[@bounds[number]..@bounds[number + 1]]
}

pub spec fn Grouping.patch_size(self, number: Int) -> Int {
  if 0 <= number < @bounds.size - 1 { @bounds[number + 1] - @bounds[number] } else { 0 }
}

pub spec fn Grouping.members(self, number: Int) -> [Size] {
  claim result.size == @patch_size(number)

  if 0 <= number < @bounds.size - 1 { @order[@bounds[number]..@bounds[number + 1]] } else { [] }
}

pub spec fn Grouping.fits(self, most: Int) -> Bool {
  every number in 0..@bounds.size - 1 { @patch_size(number) <= most }
}

// Groups surfaces into patches of at most `patch_size`.
pub fn group(positions: [Position], patch_size: Size) -> Grouping {
  require patch_size >= leaf_size, patch_size % leaf_size == 0, positions.size <= max_surfaces

  claim result.order.size == positions.size and result.fits(patch_size)

  labels = panels.labels(positions)
  var order = List<Size>.filled_by(positions.size, surface => surface)
  spec all = order

  // The panels go from last to first, so that a tile's columns usually have the lower numbers.
  // Closures tend to do more work on the first of a pair, and `sheet` shares the work on a column.
  order.sort_by_int(surface => -labels[surface])

  bounds = arrange_runs(edit order, runs_of(order, labels), positions, patch_size)
  spec patched = order
  _ = arrange_runs(edit order, bounds, positions, leaf_size)
  proof permutation_transitive(order, patched, all)
  Grouping { order, bounds }
}

// Returns where each panel starts in the order, and then where the last one ends.
fn runs_of(order: [Size], labels: [Size]) -> List<Size> {
  proved require order.all(surface => surface < labels.size)

  claim are_cuts(result, order.size, order.size)

  var bounds: List<Size> = [0]
  for at in 1..order.size {
    if labels[order[at]] != labels[order[at - 1]] { bounds.push(at) }
  }

  if order.size > 0 { bounds.push(order.size) }
  bounds
}

// Arranges each run of the order on all cores, and returns the bounds of all their parts.
fn arrange_runs(
  edit order: [Size],
  runs: [Size],
  positions: [Position],
  part_size: PartSize,
) -> List<Size> {
  proved require order.size <= max_surfaces, are_cuts(runs, order.size, order.size)
  proved require order.all(surface => surface < positions.size)

  claim result.size > 0
  claim is_permutation(order, old order) and are_cuts(result, order.size, part_size)

  sizes = parallel.map_parts(edit order, runs, (_, edit run) => {
    invariant is_permutation(order, old order) and order.all(surface => surface < positions.size)

    // allow(slow-guard): it's one pass over a run that's about to be sorted
    arrange_run(edit run, positions, part_size)
  })

  prove every k, parts in sizes {
    parts.sum() == runs[k + 1] - runs[k] and parts.all(size => 0 < size <= part_size)
  }

  prove every k in 0..sizes.size + 1 { sizes[..k].sum(parts => parts.sum()) == runs[k] }
  cuts_of(sizes, part_size)
}

// A parallel loop can meet a plain `require` by its invariant, though not a proved one.
fn arrange_run(edit run: [Size], positions: [Position], part_size: PartSize) -> List<Size> {
  require 0 < run.size <= max_surfaces, run.all(surface => surface < positions.size)

  claim is_permutation(run, old run)
  claim result.sum() == run.size and result.all(size => 0 < size <= part_size)

  arrange(edit run, positions, part_size)
}

// Returns where each part starts, and then where the last one ends.
fn cuts_of(sizes: [List<Size>], most: Size) -> List<Size> {
  proved require every parts in sizes { parts.all(size => 0 < size <= most) }
  proved require sizes.sum(parts => parts.sum()) <= max_surfaces

  claim are_cuts(result, sizes.sum(parts => parts.sum()), most)

  var bounds: List<Size> = [0]
  for k, parts in sizes {
    spec before = sizes[..k].sum(each_parts => each_parts.sum())

    for at, size in parts {
      invariant are_cuts(bounds, before + parts[..at].sum(), most)

      bounds.push(bounds[bounds.size - 1] + size)
    }
  }

  bounds
}

// Sorts a group into as few compact parts of at most `part_size` as it can, and returns their
// sizes.
fn arrange(edit group: [Size], positions: [Position], part_size: PartSize) -> List<Size> {
  require 0 < group.size <= max_surfaces
  proved require group.all(surface => surface < positions.size)
  decreases group.size

  claim terminates
  claim is_permutation(group, old group)
  claim result.sum() == group.size and result.all(size => 0 < size <= part_size)

  if group.size <= part_size { return [group.size] }

  bounds = Bounds.around(group.map(surface => positions[surface]))
  axis = bounds.longest_axis()
  group.sort_by(surface => positions[surface].along(axis))

  cut = cut_for(group.size, part_size, bounds.extent(axis) / bounds.breadth(axis))

  // allow(deep-input): each side of the cut has about a third of the parts or more
  first = arrange(edit group[..cut], positions, part_size)

  // allow(deep-input): as above
  first + arrange(edit group[cut..], positions, part_size)
}

// Returns where to cut a group that's too large for one part, and is `aspect` times as long as it's
// broad.
fn cut_for(size: Size, part_size: Size, aspect: F64) -> Size {
  require leaf_size <= part_size < size <= max_surfaces

  claim 0 < result < size

  // Square parts would lie in this many strips across the longest side. The cut goes between two.
  (parts, leaves) = (size.ceil_div(part_size), size.ceil_div(leaf_size))
  strips = (F64(parts) * aspect).sqrt().round().to_int_clamped(2, parts)
  first_parts = (parts * (strips / 2) + strips / 2) / strips
  prove 0 < first_parts < parts
  first_leaves = (leaves * first_parts).ceil_div(parts)
  prove 0 < first_leaves < leaves
  first_leaves * leaf_size
}
