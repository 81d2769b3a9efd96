// Why the way that padding is cut into ranges, or listed, can't change whether a collection passes.
part of judge

// Whether two images differ only in the ranges that declare the same bytes as padding.
pub spec fn is_recut(one: Image, other: Image) -> Bool {
  other == Image { ..one, padding: other.padding } and every byte: Int {
    layout.ranges_over(one.padding, byte) == layout.ranges_over(other.padding, byte)
  }
}

// Either heap can be `one`, so they both pass or both fail.
pub proof fn cuts_are_ignored(before: Heap, one: Heap, other: Heap, required: Requirements) {
  require heap.is_scanned(before), heap.is_scanned(one), heap.is_scanned(other)
  require is_recut(one.image, other.image)
  claim if decide(before, one, required) is :correct(_) {
    decide(before, other, required) is :correct(_)
  }

  prove every pairing: Pairing {
    if is_solution(before, one, pairing, required) { is_solution(before, other, pairing, required) }
  } by {
    same_tiling(one, other)
    same_offsets(one, other)
    same_solution(before, one, other, pairing, required)
  }
}

proof fn same_tiling(one: Heap, other: Heap) {
  require heap.is_scanned(other), is_recut(one.image, other.image)
  require layout.is_tiled_by(one.image, heap.offsets_of(one.objects))
  claim layout.is_tiled_by(other.image, heap.offsets_of(other.objects))
  claim every at: u32 {
    heap.offsets_of(one.objects).has(at) == heap.offsets_of(other.objects).has(at)
  }

  prove layout.is_tiled_by(other.image, heap.offsets_of(one.objects))
}

proof fn same_offsets(one: Heap, other: Heap) {
  require every at: u32 {
    heap.offsets_of(one.objects).has(at) == heap.offsets_of(other.objects).has(at)
  }

  claim heap.offsets_of(one.objects) == heap.offsets_of(other.objects)

  same_prefix(heap.offsets_of(one.objects), heap.offsets_of(other.objects), one.objects.size)
  same_prefix(heap.offsets_of(other.objects), heap.offsets_of(one.objects), other.objects.size)
}

spec fn rises(offsets: [u32]) -> Bool {
  every j in 0..offsets.size {
    every i in 0..j { offsets[i] < offsets[j] }
  }
}

proof fn same_prefix(these: [u32], those: [u32], size: Int) {
  require rises(these), rises(those), 0 <= size <= these.size
  require every at: u32 { these.has(at) == those.has(at) }
  claim size <= those.size and every i in 0..size { these[i] == those[i] }

  if size > 0 { same_prefix(these, those, size - 1) }
}

proof fn same_solution(
  before: Heap,
  one: Heap,
  other: Heap,
  pairing: Pairing,
  required: Requirements,
) {
  require is_recut(one.image, other.image), is_solution(before, one, pairing, required)
  require heap.offsets_of(one.objects) == heap.offsets_of(other.objects)
  require layout.is_tiled_by(other.image, heap.offsets_of(other.objects))
  claim is_solution(before, other, pairing, required)

  heap.same_graph(one, other)
  prove if required.order is some(rule) { order.is_in_order(before, other, pairing, rule) }
}
