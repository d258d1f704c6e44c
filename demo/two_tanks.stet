// The satellite's box around two tanks, with its radiator meshed four times as finely as the rest.

import math { pi }
import ./satellite { Surface, Vector, dot, panel_area, ray, sphere_area }

data Tank { center: Vector, radius: F64 }

const tanks = [
  Tank { center: [0.1, 0.05, -0.38], radius: 0.25 },
  Tank { center: [-0.15, -0.08, 0.4], radius: 0.2 },
]

// Cuts the model into roughly `count` surfaces.
pub fn mesh(count: Int) -> List<Surface> {
  // The radiator has four surfaces for each one that another panel would, so it counts four times.
  walls = 5.0 * panel_area(0) + 2.0 * panel_area(1) + 2.0 * panel_area(2)
  cell_area = (walls + tanks.sum(tank => sphere_area(tank.radius))) / F64(count)
  var surfaces = List<Surface>()
  for axis in 0..3 {
    for side in [-1.0, 1.0] {
      share = if axis == 0 and side < 0.0 { 0.25 } else { 1.0 }
      satellite.add_panel(edit surfaces, axis, side, (share * cell_area).sqrt())
    }
  }

  for tank in tanks {
    satellite.add_tank(edit surfaces, tank.center, tank.radius, cell_area)
  }

  surfaces
}

// The exchange area of two small black surfaces, in square meters.
pub fn exchange_area(a: Surface, b: Surface) -> F64 {
  line = ray(a.center, b.center)
  (facing_a, facing_b, squared) = (dot(a.normal, line), -dot(b.normal, line), dot(line, line))
  if facing_a <= 0.0 or facing_b <= 0.0 { return 0.0 }

  // A tank hides them if the line's nearest point to its center is inside it, and between them.
  for tank in tanks {
    to_tank = ray(a.center, tank.center)
    along = dot(to_tank, line)
    outside = dot(to_tank, to_tank) - tank.radius * tank.radius
    if along > 0.0 and along < squared and outside * squared < along * along { return 0.0 }
  }

  a.area * b.area * facing_a * facing_b / (pi * squared * squared)
}
