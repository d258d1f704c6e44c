// Makes an operator of a table and its slots, whether those were packed or loaded.

part of heat_matrix

// Works out what an operator keeps beside its table. Returns none if there's too much exchange.
fn assemble(
  take table: Table,
  take slots: List<Size>,
  allowed: Allowance,
  mesh: MeshDigest,
) -> Operator? {
  proved require are_slots(slots, table), slots.size <= max_surfaces

  claim if result is some(operator) {
    identical(operator.table, old table) and identical(operator.slots, old slots)
  }

  plan = Plan(table)
  totals = totals_of(table, plan, slots)
  if is_too_much(totals) { return none }
  Operator { slots, table, plan, totals, allowed, mesh }
}

// Returns each surface's exchange with all the others, in quanta.
fn totals_of(table: Table, plan: Plan, slots: [Size]) -> List<i128> {
  proved require plan.suits(table), are_slots(slots, table), slots.size <= max_surfaces

  claim result.size == slots.size and result.all(total => total >= 0)
  claim every surface, slot in slots {
    result[surface] == seen(table, slot, slots, ones(slots.size))
  }

  levels = List<Level>.filled(slots.size, 1)
  received = receive(table, plan, slots, levels)
  totals = slots.map(slot => received[slot / leaf_size].at(slot % leaf_size))
  prove every surface, slot in slots {
    totals[surface] == seen(table, slot, slots, levels) >= 0
  } by {
    seen_is_bounded(table, slot, slots, levels, slots.size)
  }

  totals
}

fn is_too_much(totals: [i128]) -> Bool {
  proved require totals.all(total => total >= 0)

  claim result
    or (totals.sum() <= max_sum_of_totals and totals.all(total => total <= max_sum_of_totals))

  var room = max_sum_of_totals
  for at, total in totals {
    invariant 0 <= room <= max_sum_of_totals
      and room == max_sum_of_totals - totals[..at].sum()
      and totals[..at].all(done => done <= max_sum_of_totals)

    if total > room { return true }
    room -= total
  }

  false
}
