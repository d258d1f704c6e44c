part of thermal

proof fn coldest_has_level_zero(scale: Scale) {
  require is_valid(scale.coldest)

  claim every kelvin: F64 {
    if kelvin == scale.coldest { scale.level(kelvin) == 0 }
  }
}

proof fn chunk_fits(exact: [Wide], number: Size) {
  spec (start, end) = (number * chunk_size, min((number + 1) * chunk_size, exact.size))

  require wide.fits(size_of(values(exact))), start < exact.size <= Size.max_items()

  claim are_in_range(0, values(chunk_of(exact, number)))
  claim are_in_range(values(exact)[..start].sum(), values(chunk_of(exact, number)))

  prove values(chunk_of(exact, number)) == values(exact)[start..end]
  run_fits(values(exact), start, end)
}

proof fn chunk_adds_on(exact: [Wide], number: Size) {
  spec (start, end) = (number * chunk_size, min((number + 1) * chunk_size, exact.size))

  require wide.fits(size_of(values(exact))), start < exact.size <= Size.max_items()

  claim wide.fits(values(exact)[..end].sum()) by { run_is_less(values(exact), 0, end) }
  claim values(exact)[..end].sum()
    == values(exact)[..start].sum() + values(chunk_of(exact, number)).sum()

  prove values(chunk_of(exact, number)) == values(exact)[start..end]
}

proof fn run_fits(exact: [Int], start: Int, end: Int) {
  require wide.fits(size_of(exact)), 0 <= start <= end <= exact.size

  claim are_in_range(0, exact[start..end]) and are_in_range(exact[..start].sum(), exact[start..end])

  prove every at in 0..end - start + 1 {
    wide.fits(exact[start..end][..at].sum())
      and wide.fits(exact[..start].sum() + exact[start..end][..at].sum())
  } by {
    run_is_less(exact, start, start + at)
    run_is_less(exact, 0, start + at)
  }
}

proof fn run_is_less(exact: [Int], start: Int, end: Int) {
  require 0 <= start <= end <= exact.size

  claim exact[start..end].sum().abs() <= size_of(exact)
}

proof fn steps_join(flows: [Int], more: [Int], exact: [Int], rest: [Int], factor: Factor) {
  require are_steps(flows, 0, exact, factor), are_steps(more, exact.sum(), rest, factor)
  claim are_steps(flows + more, 0, exact + rest, factor)
}

proof fn steps_add_up(flows: [Int], exact: [Int], factor: Factor) {
  require are_steps(flows, 0, exact, factor)
  claim flows.sum() == rounded(exact.sum(), factor)
}

proof fn steps_are_close(flows: [Int], exact: [Int], factor: Factor) {
  require are_steps(flows, 0, exact, factor)

  claim flows.size == exact.size
  claim every at, flow in exact { is_close(flows[at], flow, factor) } by {
    step_is_close(exact[..at].sum(), flow, factor)
  }
}

proof fn step_is_close(before: Int, flow: Int, factor: Factor) {
  claim is_close(rounded(before + flow, factor) - rounded(before, factor), flow, factor)

  rounded_is_nearest(before, factor)            // Each end is off by at most half a nanowatt,
  rounded_is_nearest(before + flow, factor)     // so the step is off by at most one.
  rounded_rises(before, before + flow, factor)  // A gain can't become a loss,
  rounded_rises(before + flow, before, factor)  // nor a loss a gain.
}

proof fn rounded_is_nearest(amount: Int, factor: Factor) {
  spec half = 1 << factor.shift

  claim (rounded(amount, factor) * 2 * half - amount * factor.halves).abs() <= half
}

proof fn rounded_rises(lower: Int, higher: Int, factor: Factor) {
  claim lower > higher or rounded(lower, factor) <= rounded(higher, factor)
}
