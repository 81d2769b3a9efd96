// The orders in which an exercise can require the survivors to be laid out.
import cli
import ./heap { Heap, Id, Target }
import ./liveness { is_live }
import ./pairing { Pairing }
import ./traversal { are_distinct }
import ./walk { Walk, is_paired }

part proofs/order

pub table Order | rule: Str {
  unmoved       | "every survivor has to keep its address"
  sliding       | "the survivors have to keep their address order"
  breadth_first | "the survivors have to be in breadth-first order, taking roots and fields from first to last"
  depth_first   | "the survivors have to be in depth-first preorder, taking roots and fields from first to last"
}

Order is cli.Cli

// The ids are from before the collection. An early object is below the one that it should follow.
pub type Misplaced = moved(Id) | early(Id, should_follow: Id)

pub spec fn is_in_order(before: Heap, after: Heap, pairing: Pairing, order: Order) -> Bool {
  opaque
  match order {
    :unmoved => every id: Id {
      if is_paired(pairing, id) { new_address(after, pairing, id) == address(before, id) }
    }
    :sliding => keeps_address_order(before, after, pairing)
    :breadth_first => rises(after, pairing, traversal.breadth_first(before))
    :depth_first => rises(after, pairing, traversal.depth_first(before))
  }
}

spec fn keeps_address_order(before: Heap, after: Heap, pairing: Pairing) -> Bool {
  every low: Id {
    every high: Id {
      if is_paired(pairing, low)
          and is_paired(pairing, high)
          and address(before, low) < address(before, high) {
        new_address(after, pairing, low) < new_address(after, pairing, high)
      }
    }
  }
}

// Whether each of these objects ended up above the one that's listed before it.
spec fn rises(after: Heap, pairing: Pairing, sequence: [Id]) -> Bool {
  every i in 1..sequence.size {
    new_address(after, pairing, sequence[i - 1]) < new_address(after, pairing, sequence[i])
  }
}

spec fn address(heap: Heap, id: Id) -> Int {
  if heap.objects.get(id) is some(object) { heap.image.base + object.offset } else { 0 }
}

spec fn new_address(after: Heap, pairing: Pairing, original: Id) -> Int {
  if pairing.forward.get(original) is some(some(survivor)) { address(after, survivor) } else { 0 }
}

// The walk has to be one that found no differences, so that it paired every live object.
pub fn misplaced(before: Heap, after: Heap, walked: Walk, order: Order) -> List<Misplaced> {
  require walked.differences.is_empty()
  proved require walk.is_faithful(before, after, walked.pairing)
  proved require walked.met == traversal.breadth_first(before)
  claim result.is_empty() == is_in_order(before, after, walked.pairing, order)

  proof walk.live_is_paired(before, after, walked.pairing)
  match order {
    :unmoved => moved(before, after, walked)
    :sliding => {
      var by_address = copy walked.met
      by_address.sort_by_int(id => id)
      proof sorted_sequence_slides(before, after, walked.pairing, by_address)
      out_of_sequence(after, walked.pairing, by_address)
    }
    :breadth_first => out_of_sequence(after, walked.pairing, walked.met)
    :depth_first => out_of_sequence(after, walked.pairing, preorder(before))
  }
}

fn moved(before: Heap, after: Heap, walked: Walk) -> List<Misplaced> {
  proved require walk.is_faithful(before, after, walked.pairing)
  claim result.is_empty() == every id in walked.met {
    new_address(after, walked.pairing, id) == address(before, id)
  }

  var found = List<Misplaced>()
  for id in walked.met {
    if before.address_of(id) != after.address_of(walked.pairing.survivor_of(id)) {
      found.push(:moved(id))
    }
  }

  found
}

// Ids are in address order, so they can be compared in place of addresses.
fn out_of_sequence(after: Heap, pairing: Pairing, sequence: [Id]) -> List<Misplaced> {
  proved require are_distinct(sequence)
  proved require every id in sequence {
    pairing.forward.get(id) is some(some(survivor)) and survivor < after.objects.size
  }

  claim result.is_empty() == rises(after, pairing, sequence)

  var found = List<Misplaced>()
  for i in 1..sequence.size {
    if pairing.survivor_of(sequence[i]) < pairing.survivor_of(sequence[i - 1]) {
      found.push(:early(sequence[i], sequence[i - 1]))
    }
  }

  found
}

// This keeps a stack of its own, since a heap may be one chain of millions of objects.
fn preorder(heap: Heap) -> List<Id> {
  claim result == traversal.depth_first(heap)
  claim are_distinct(result) and every id in result { is_live(heap, id) }

  var sequence = List<Id>(), is_seen = List.filled(heap.objects.size, false)
  var waiting: List<Target> = heap.roots.reversed()
  proof liveness.roots_are_live(heap)
  prove waiting.reversed() == heap.roots
  while waiting.last() is some(target) {
    decreases (heap.objects.size - sequence.size, waiting.size)
    invariant traversal.descend(heap, sequence, waiting.reversed()) == traversal.depth_first(heap)
    invariant every id: Id { sequence.has(id) == (id < is_seen.size and is_seen[id]) }
    invariant sequence.size == is_seen.count(seen => seen)
    invariant are_distinct(sequence) and every id in sequence { is_live(heap, id) }
    invariant every each in waiting {
      if each is :object(id) { is_live(heap, id) }
    }

    spec pending = waiting.reversed()
    waiting.pop()
    prove pending[0] == target and pending[1..] == waiting.reversed()
    if target is :object(id) and not is_seen[id] {
      proof liveness.fields_are_live(heap, id)
      prove sequence.size < heap.objects.size
      is_seen[id] = true
      sequence.push(id)
      push_reversed(edit waiting, heap.fields_of(id))
      prove waiting.reversed() == traversal.fields(heap, id) + pending[1..]
    }
  }

  sequence
}

fn push_reversed(edit stack: List<Target>, targets: [Target]) {
  claim stack == old stack + targets.reversed()

  for target in reverse targets { stack.push(target) }
}
