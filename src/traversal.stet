// What breadth-first and depth-first order are, for claims to refer to. None of this runs.
import ./heap { Heap, Id, Target }

pub spec fn fields(heap: Heap, id: Id) -> [Target] {
  if id < heap.objects.size { heap.fields_of(id) } else { [] }
}

pub spec fn breadth_first(heap: Heap) -> [Id] { queue_after(heap, heap.objects.size) }

// The objects that have been queued, once the roots and the first `count` of them are scanned.
pub spec fn queue_after(heap: Heap, count: Int) -> [Id] {
  if count <= 0 { return enqueue_all([], heap.roots) }
  queue = queue_after(heap, count - 1)
  if queue.get(count - 1) is some(id) { enqueue_all(queue, fields(heap, id)) } else { queue }
}

pub spec fn enqueue_all(queue: [Id], targets: [Target]) -> [Id] {
  last = targets.last() else return queue
  enqueue(enqueue_all(queue, targets[..targets.size - 1]), last)
}

pub spec fn enqueue(queue: [Id], target: Target) -> [Id] {
  if target is :object(id) and not queue.has(id) { queue + [id] } else { queue }
}

// Once the scan has caught up with the queue, nothing more is added.
pub proof fn stays_caught_up(heap: Heap, count: Int, later: Int) {
  require queue_after(heap, count).size == count, count <= later
  claim queue_after(heap, later) == queue_after(heap, count)

  if count < later { stays_caught_up(heap, count, later - 1) }
}

pub spec fn depth_first(heap: Heap) -> [Id] { descend(heap, [], heap.roots) }

// A new object's fields go ahead of all that was waiting. The test of seen.size only shows that the
// recursion ends, since it holds for as long as any object is unseen.
pub spec fn descend(heap: Heap, seen: [Id], waiting: [Target]) -> [Id] {
  decreases (max(heap.objects.size - seen.size, 0), waiting.size)

  next = waiting.first() else return seen
  if next is :object(id) and not seen.has(id) and seen.size < heap.objects.size {
    descend(heap, seen + [id], fields(heap, id) + waiting[1..])
  } else {
    descend(heap, seen, waiting[1..])
  }
}

pub spec fn are_distinct(ids: [Id]) -> Bool {
  every j in 0..ids.size {
    every i in 0..j { ids[i] != ids[j] }
  }
}
