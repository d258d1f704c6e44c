part of format

proof fn union_has_both(a: Leaves, b: Leaves) {
  claim every leaf in 0..max_leaves {
    has_bit(a | b, leaf) == (has_bit(a, leaf) or has_bit(b, leaf))
  }

  claim every part: Leaves {
    if part & ~a == 0 { part & ~(a | b) == 0 }
  }

  claim b & ~(a | b) == 0
}
