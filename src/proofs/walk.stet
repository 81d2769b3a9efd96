// Why there's only one pairing that could be right.
part of walk

pub proof fn live_is_paired(before: Heap, after: Heap, pairing: Pairing) {
  require is_faithful(before, after, pairing)
  claim every id: Id {
    if is_live(before, id) { is_paired(pairing, id) }
  } by {
    prove every steps: liveness.Steps {
      if liveness.is_reached(before, id, steps.count) { is_paired(pairing, id) }
    } by {
      reached_is_paired(before, after, pairing, steps.count)
    }
  }
}

proof fn reached_is_paired(before: Heap, after: Heap, pairing: Pairing, steps: Int) {
  require is_faithful(before, after, pairing)
  claim every id: Id {
    if liveness.is_reached(before, id, steps) { is_paired(pairing, id) }
  }

  if steps > 0 { reached_is_paired(before, after, pairing, steps - 1) }
}
