// Gives each surface its slot in the packed table.

import ./format { are_starts, max_leaves, patch_of }
import ./grouping { Grouping, leaf_size }

// Returns the number of each patch's first leaf, and then the number of leaves.
internal fn starts_of(groups: Grouping) -> List<Size> {
  proved require groups.fits(max_leaves * leaf_size)

  claim suits(result, groups)

  var starts: List<Size> = [0]
  for number in 0..groups.patch_count() {
    invariant starts.size == number + 1 and are_starts(starts)
    invariant starts[number] <= groups.bounds[number]
    invariant every k in 0..number {
      starts[k + 1] - starts[k] == groups.patch_size(k).ceil_div(leaf_size)
    }

    starts.push(starts[number] + groups.patch(number).size.ceil_div(leaf_size))
  }

  starts
}

// Each patch has just enough leaves for its surfaces.
pub spec fn suits(starts: [Size], groups: Grouping) -> Bool {
  starts.size == groups.bounds.size and are_starts(starts) and every k in 0..starts.size - 1 {
    starts[k + 1] - starts[k] == groups.patch_size(k).ceil_div(leaf_size)
  }
}

// The slot is one of a patch's, and the surface is at that place in the patch.
pub spec fn is_slot_of(slot: Int, surface: Int, starts: [Size], groups: Grouping) -> Bool {
  opaque

  patch = patch_of(starts, slot / leaf_size)
  0 <= slot
    and 0 <= patch < starts.size - 1
    and starts.size == groups.bounds.size
    and 0 <= slot - starts[patch] * leaf_size < groups.patch_size(patch)
    and groups.order[groups.bounds[patch] + slot - starts[patch] * leaf_size] == surface
}

// Returns each surface's slot.
internal fn assign(groups: Grouping, starts: [Size]) -> List<Size> {
  proved require suits(starts, groups)

  claim result.size == groups.order.size
  claim every surface, slot in result { is_slot_of(slot, surface, starts, groups) }

  var slots = List<Size>.filled(groups.order.size, 0)
  for number in 0..groups.patch_count() {
    invariant slots.size == groups.order.size
    invariant every k in 0..groups.bounds[number] {
      is_slot_of(slots[groups.order[k]], groups.order[k], starts, groups)
    }

    for at, surface in groups.patch(number) {
      invariant slots.size == groups.order.size
      invariant every k in 0..groups.bounds[number] + at {
        is_slot_of(slots[groups.order[k]], groups.order[k], starts, groups)
      }

      slot = starts[number] * leaf_size + at
      proof format.leaf_is_in(starts, number, slot / leaf_size)
      prove is_slot_of(slot, surface, starts, groups)
      slots[surface] = slot
    }
  }

  slots
}

// Says whether some slots that were loaded are all different, and are inside the table. It also
// refuses more leaves than they could need, since each leaf takes memory in a product.
internal fn are_possible(slots: [Size], starts: [Size]) -> Bool {
  proved require are_starts(starts)

  claim if result {
    slots.all(slot => slot < starts[starts.size - 1] * leaf_size)
  }

  claim if result {
    every b in 0..slots.size {
      every a in 0..b { slots[a] != slots[b] }
    }
  }

  // Only a patch's last leaf can be short, and that has at least one surface.
  (patches, leaves) = (starts.size - 1, starts[starts.size - 1])
  if slots.size < (leaves - patches) * leaf_size + patches { return false }

  var is_taken = List.filled(leaves * leaf_size, false)
  for at, slot in slots {
    // The slots so far are marked, so one that isn't differs from them all.
    invariant every b in 0..at {
      slots[b] < is_taken.size and is_taken[slots[b]] and every a in 0..b { slots[a] != slots[b] }
    }

    if slot >= is_taken.size or is_taken[slot] { return false }
    is_taken[slot] = true
  }

  true
}
