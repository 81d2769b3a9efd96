// Why comparing neighbors' ids is enough to judge an order.
part of order

proof fn sorted_sequence_slides(before: Heap, after: Heap, pairing: Pairing, sorted: [Id]) {
  require every id: Id { sorted.has(id) == is_paired(pairing, id) }
  require every id in sorted { id < before.objects.size }
  require every j in 0..sorted.size {
    every i in 0..j { sorted[i] < sorted[j] }
  }

  claim rises(after, pairing, sorted) == keeps_address_order(before, after, pairing)
}

pub proof fn same_pairs_same_order(
  before: Heap,
  after: Heap,
  one: Pairing,
  other: Pairing,
  order: Order,
) {
  require walk.is_part_of(one, other), walk.is_part_of(other, one)
  claim is_in_order(before, after, one, order) == is_in_order(before, after, other, order)

  prove every id: Id {
    is_paired(one, id) == is_paired(other, id)
      and new_address(after, one, id) == new_address(after, other, id)
  }
}
