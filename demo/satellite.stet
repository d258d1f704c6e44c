// A model of the inside of a satellite: a box of six panels around a spherical fuel tank.

import heat_matrix { Position }
import math { pi }

const box = [1.2, 1.0, 1.6]  // In meters, with its center at the origin.
const tank_radius = 0.25

pub table Part | kelvin: F64 {
  sunlit_panel | 330.0
  radiator     | 250.0
  side_panels  | 290.0
  tank         | 280.0
}

pub type Vector = [F64; 3]

pub data Surface { part: Part, center: Vector, normal: Vector, area: F64 }

pub fn Surface.position(self) -> Position {
  Position { x: @center[0], y: @center[1], z: @center[2] }
}

// Cuts the model into roughly `count` surfaces of about the same size.
pub fn mesh(count: Int, has_tank: Bool) -> List<Surface> {
  tank_area = if has_tank { sphere_area(tank_radius) } else { 0.0 }
  cell_area = (2.0 * (panel_area(0) + panel_area(1) + panel_area(2)) + tank_area) / F64(count)
  var surfaces = List<Surface>()
  for axis in 0..3 {
    for side in [-1.0, 1.0] { add_panel(edit surfaces, axis, side, cell_area.sqrt()) }
  }

  if has_tank { add_tank(edit surfaces, [0.0; 3], tank_radius, cell_area) }
  surfaces
}

// The area of one of the two panels that face along an axis.
pub fn panel_area(axis: Size) -> F64 { box[(axis + 1) % 3] * box[(axis + 2) % 3] }

pub fn sphere_area(radius: F64) -> F64 { 4.0 * pi * radius * radius }

// Points on a spiral that turns by the golden angle cover a sphere evenly.
pub fn add_tank(edit surfaces: List<Surface>, middle: Vector, radius: F64, cell_area: F64) {
  cells = whole(sphere_area(radius) / cell_area)
  for k in 0..cells {
    z = 1.0 - (2.0 * F64(k) + 1.0) / F64(cells)
    (ring, angle) = ((1.0 - z * z).sqrt(), F64(k) * pi * (3.0 - 5.0.sqrt()))
    normal = [ring * angle.cos(), ring * angle.sin(), z]
    center = [
      middle[0] + normal[0] * radius,
      middle[1] + normal[1] * radius,
      middle[2] + normal[2] * radius,
    ]
    surfaces.push(Surface { part: :tank, center, normal, area: sphere_area(radius) / F64(cells) })
  }
}

pub fn add_panel(edit surfaces: List<Surface>, axis: Size, side: F64, cell_size: F64) {
  part: Part = if axis != 0 { :side_panels } else if side > 0.0 { :sunlit_panel } else { :radiator }
  (u, v) = ((axis + 1) % 3, (axis + 2) % 3)
  (across, down) = (whole(box[u] / cell_size), whole(box[v] / cell_size))
  for i in 0..across {
    for j in 0..down {
      var center = [0.0; 3], normal = [0.0; 3]
      center[axis] = side * box[axis] / 2.0
      center[u] = ((F64(i) + 0.5) / F64(across) - 0.5) * box[u]
      center[v] = ((F64(j) + 0.5) / F64(down) - 0.5) * box[v]
      normal[axis] = -side
      surfaces.push(Surface { part, center, normal, area: box[u] * box[v] / F64(across * down) })
    }
  }
}

fn whole(amount: F64) -> Int { amount.ceil().to_int() else panic("a mesh is finite") }

pub fn ray(from: Vector, to: Vector) -> Vector {
  [to[0] - from[0], to[1] - from[1], to[2] - from[2]]
}

pub fn dot(a: Vector, b: Vector) -> F64 { a[0] * b[0] + a[1] * b[1] + a[2] * b[2] }

// The exchange area of two small black surfaces, in square meters.
pub fn exchange_area(a: Surface, b: Surface, has_tank: Bool) -> F64 {
  line = ray(a.center, b.center)
  (facing_a, facing_b, squared) = (dot(a.normal, line), -dot(b.normal, line), dot(line, line))
  if facing_a <= 0.0 or facing_b <= 0.0 { return 0.0 }

  // The tank hides two panels from each other if the line between them passes through it.
  if has_tank and a.part != :tank and b.part != :tank {
    along = dot(a.center, line)
    if (dot(a.center, a.center) - tank_radius * tank_radius) * squared < along * along {
      return 0.0
    }
  }

  a.area * b.area * facing_a * facing_b / (pi * squared * squared)
}
