// Finds the flat panels that surfaces lie on.
//
// Surfaces on one panel can't see each other, so a group that goes round a corner has a ragged
// table against both of its panels. A wrong guess here only costs space and time.

import ./position { Position }

// A flat part with fewer surfaces than this is grouped with the curved ones.
const min_panel_size = 256

// A panel is looked for around one surface in this many.
const seed_stride = 400

// A seed is on a panel if this many of the surfaces nearest to it are in one plane.
const neighbor_count = 12

// How far a surface may be from its panel, as a share of the distance to the farthest of those.
const flatness = 0.002

data Plane { origin: Position, normal: Position, tolerance: F64 }

fn Plane.has(self, at: Position) -> Bool { at.minus(@origin).dot(@normal).abs() <= @tolerance }

// Returns, for each surface, the lowest number of any surface on its panel. The surfaces that are
// on no panel count as one more.
pub fn labels(positions: [Position]) -> List<Size> {
  claim result.size == positions.size

  var found = List<Size>.filled(positions.size, 0)
  var rest = List<Size>.filled_by(positions.size, surface => surface)
  for seed in seed_stride / 2..positions.size by seed_stride {
    at = rest.partition_point(surface => surface < seed)
    if rest.get(at) != seed { continue }
    plane = plane_around(positions[seed], neighbors(at, rest, positions)) else continue
    panel = rest.filter(surface => plane.has(positions[surface]))
    if panel.size < min_panel_size { continue }
    for surface in panel { found[surface] = panel[0] }
    rest.retain(surface => not plane.has(positions[surface]))
  }

  for surface in rest { found[surface] = rest[0] }
  found
}

// Returns the plane of a point's neighbors, if they lie in just one.
fn plane_around(origin: Position, offsets: [Position]) -> Plane? {
  farthest = try offsets.last()
  normals = offsets.map(offset => offset.cross(farthest))
  normal = try normals.max_by(normal => normal.length())

  // This also refuses lengths that have overflowed.
  radius = farthest.length()
  if not (normal.length() > 0.1 * radius * radius and normal.is_finite()) { return none }

  tolerance = flatness * radius * normal.length()
  if not offsets.all(offset => offset.dot(normal).abs() <= tolerance) { return none }
  Plane { origin, normal, tolerance }
}

// Returns the way from one of the candidates to each of its neighbors, nearest first.
fn neighbors(at: Size, candidates: [Size], positions: [Position]) -> List<Position> {
  proved require at < candidates.size, candidates.all(surface => surface < positions.size)

  // In a mesh that's in order, each candidate up to this one would be the nearest so far. The next
  // few in the list rule most of those out.
  origin = positions[candidates[at]]
  few = nearest_offsets(origin, candidates[at..].first_items(neighbor_count), positions)
  last = few.get(neighbor_count - 1) else return nearest_offsets(origin, candidates, positions)
  nearest_offsets(origin, candidates, positions, last.dot(last).nextafter(F64.infinity()))
}

// It leaves out any whose squared distance isn't below `reach`.
fn nearest_offsets(
  origin: Position,
  candidates: [Size],
  positions: [Position],
  reach: F64 = F64.infinity(),
) -> List<Position> {
  proved require candidates.all(surface => surface < positions.size)

  var nearest = List<Position>(), limit = reach
  for surface in candidates {
    offset = positions[surface].minus(origin)
    squared = offset.dot(offset)
    if squared >= limit { continue }
    nearest.insert(nearest.partition_point(other => other.dot(other) <= squared), offset)
    nearest.truncate(neighbor_count)
    if nearest.get(neighbor_count - 1) is some(last) { limit = last.dot(last) }
  }

  nearest
}
