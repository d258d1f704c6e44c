const plain = Header {
  surface_count: 2,
  allowance: Allowance { relative: 0.01, absolute: 1e-15 },
  label: "bus rev C",
}

test "a header comes back as it was" (mesh: MeshDigest) {
  header = Header {
    ..plain,
    surface_count: each(0, max_surfaces),
    label: each("", "é").repeat(500),
  }

  expect decode(encode(header, mesh)) == (header, mesh)
}

test "a header that breaks a limit is damaged" {
  header = each(
    Header { ..plain, surface_count: max_surfaces + 1 },
    Header { ..plain, allowance: Allowance { ..plain.allowance, relative: 1.0 } },
    Header { ..plain, allowance: Allowance { ..plain.allowance, relative: F64.nan() } },
    Header { ..plain, allowance: Allowance { ..plain.allowance, absolute: 0.0 } },
    Header { ..plain, label: "x".repeat(1001) },
  )
  expect decode(encode(header, [0; 32])) fails :damaged
}

test "a header that's too short, or whose label isn't text, is damaged" {
  bytes = encode(plain, [0; 32])
  expect decode(bytes[..fixed_size - 1]) fails :damaged
  expect decode(bytes + [0xc3]) fails :damaged
}

test "a mesh's digest changes with any coordinate, but not with the sign of a zero" {
  mesh = List.filled_by(2050, i => Position { x: F64(i), y: 0.0, z: -1.0 })
  (at, digest) = (each(0, 1023, 1024, 2049), digest_of(mesh))
  var moved = copy mesh
  for (position, is_same) in [
    (Position { ..mesh[at], x: F64.from_bits(mesh[at].x.bits() + 1) }, false),
    (Position { ..mesh[at], y: 5e-324 }, false),
    (Position { ..mesh[at], z: 1.0 }, false),
    (Position { ..mesh[at], y: -1.0, z: 0.0 }, false),
    (Position { ..mesh[at], y: F64.nan() }, false),
    (Position { ..mesh[at], y: -0.0 }, true),
  ] {
    moved[at] = position
    expect (digest_of(moved) == digest) == is_same
  }
}
