test "groups are distant only if there's a gap between them" {
  line = List.filled_by(100, i => Position { x: 0.0, y: 0.0, z: F64(i) })
  expect are_distant(line[..32], line[70..]) and are_distant(line[70..], line[..32])
  expect not are_distant(line[..32], line[..32]) and not are_distant(line[..40], line[20..])
}

fn are_distant(a: [Position], b: [Position]) -> Bool {
  Bounds.around(a).is_distant(Bounds.around(b))
}
