// Which objects are live, for claims to refer to. None of this runs.
import ./heap { Heap, Id }

pub spec data Steps { count: Int }

pub spec fn is_live(heap: Heap, id: Id) -> Bool {
  opaque
  any steps: Steps { is_reached(heap, id, steps.count) }
}

// Whether a root, and then this many references, lead to the object.
pub spec fn is_reached(heap: Heap, id: Id, steps: Int) -> Bool {
  if steps <= 0 { return heap.roots.has(:object(id)) }
  any holder: Id {
    refers_to(heap, holder, id) and is_reached(heap, holder, steps - 1)
  }
}

pub spec fn refers_to(heap: Heap, holder: Id, id: Id) -> Bool {
  holder < heap.objects.size and heap.fields_of(holder).has(:object(id))
}

pub proof fn roots_are_live(heap: Heap) {
  claim every root in heap.roots {
    if root is :object(id) { is_live(heap, id) }
  }
}

pub proof fn fields_are_live(heap: Heap, holder: Id) {
  require holder < heap.objects.size, is_live(heap, holder)
  claim every field in heap.fields_of(holder) {
    if field is :object(id) { is_live(heap, id) }
  } by {
    if field is :object(id) {
      prove refers_to(heap, holder, id)
      prove every steps: Steps {
        if is_reached(heap, holder, steps.count) { is_live(heap, id) }
      } by {
        prove is_reached(heap, holder, max(steps.count, 0))
        reached_is_live(heap, id, Steps { count: max(steps.count, 0) + 1 })
      }
    }
  }
}

proof fn reached_is_live(heap: Heap, id: Id, steps: Steps) {
  require is_reached(heap, id, steps.count)
  claim is_live(heap, id)
}
