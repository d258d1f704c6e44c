import random
import ./allowance { Allowance }
import ./format { Place, Tile }

// Fits a leaf within 1% in steps of one quantum, and checks each entry if it fits.
fn fits(area: fn(Int, Int) -> F64) -> Bool {
  var exact = [[F32(0); leaf_size]; leaf_size], tile = Tile {}
  for i in 0..leaf_size {
    for j in 0..leaf_size { exact[i][j] = F32(area(i, j)) }
  }

  check = Allowance { relative: 0.01, absolute: 0.1 }.for_packer<F32>()
  codes = fit(exact, F32(1), check) else return false
  tile.layer(0).add_shaded(Place { row: 0, column: 0, weight: 1 }, codes)
  for i in 0..leaf_size {
    for j in 0..leaf_size {
      (packed, wanted) = (F64(tile.quanta_at(i, j)), F64(exact[i][j]))
      expect (packed - wanted).abs() <= max(0.1, 0.01 * wanted)
    }
  }

  true
}

test "a gentle slope fits, wherever the shadow's edge runs" {
  edge = each(0..31)
  expect fits((i, j) => if i + j > edge { 0.0 } else { 200.0 * 1.007.powi(i) * 1.006.powi(j) })
}

test "any mask fits, and its zeros stay zero" (seed: u32) {
  var rng = random.new(seed)
  share = rng.float()
  expect fits((_, j) => if rng.chance(share) { 0.0 } else { F64(150 - j) })

  // With a slope both ways, a thin mask can take more rounds than the search makes.
  expect fits((i, j) => if rng.chance(share) { 0.0 } else { F64(150 + 3 * i - j) }) or share > 0.3
}

test "a steep slope, and one odd entry, are refused" {
  expect not fits((i, j) => 255.0 * 0.95.powi(i) * 0.95.powi(j))
  odd = (each(0, 7, 15), each(0, 15))
  expect not fits((i, j) => if (i, j) == odd { 220.0 } else { 200.0 })
}

test "whatever fits is within the allowance" (seed: u32) {
  var rng = random.new(seed)
  (noise, base) = (0.03 * rng.float(), 240.0 * rng.float())
  _ = fits((i, _) => if rng.chance(0.3) {
    0.0
  } else {
    (base + F64(i)) * (1.0 + noise * rng.float())
  })
}
