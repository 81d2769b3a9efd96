// Why there's only one pairing that could be right.
part of walk

pub proof fn live_is_paired(before: Heap, after: Heap, pairing: Pairing) {
  require is_faithful(before, after, pairing)
  claim every id: Id {
    if is_live(before, id) { is_paired(pairing, id) }
  } by {
    prove every steps: liveness.Steps {
      if liveness.is_reached(before, id, steps.count) { is_paired(pairing, id) }
    } by {
      reached_is_paired(before, after, pairing, steps.count)
    }
  }
}

proof fn reached_is_paired(before: Heap, after: Heap, pairing: Pairing, steps: Int) {
  require is_faithful(before, after, pairing)
  claim every id: Id {
    if liveness.is_reached(before, id, steps) { is_paired(pairing, id) }
  }

  if steps > 0 { reached_is_paired(before, after, pairing, steps - 1) }
}

spec fn are_live(heap: Heap, ids: [Id]) -> Bool {
  every id in ids { is_live(heap, id) }
}

// Whether a later walk has all the pairs of an earlier one, and has met each of its new ones.
spec fn continues(earlier: Walk, later: Walk) -> Bool {
  later.pairing.forward.size == earlier.pairing.forward.size
    and later.pairing.backward.size == earlier.pairing.backward.size
    and later.met.size >= earlier.met.size
    and later.differences.size >= earlier.differences.size
    and (every i in 0..earlier.met.size { later.met[i] == earlier.met[i] })
    and every original: Id {
      if is_paired(earlier.pairing, original) {
        later.pairing.forward[original] == earlier.pairing.forward[original]
      } else if is_paired(later.pairing, original) {
        later.met.has(original)
      } else {
        true
      }
    }
}
