// The orders in which an exercise can require the survivors to be laid out.
import cli
import ./heap { Heap, Id, Target }
import ./walk { Walk }

pub table Order | rule: Str {
  unmoved       | "every survivor has to keep its address"
  sliding       | "the survivors have to keep their address order"
  breadth_first | "the survivors have to be in breadth-first order, taking roots and fields from first to last"
  depth_first   | "the survivors have to be in depth-first preorder, taking roots and fields from first to last"
}

Order is cli.Cli

// The ids are from before the collection. An early object is below the one that it should follow.
pub type Misplaced = moved(Id) | early(Id, should_follow: Id)

// The walk has to be one that found no differences, so that it paired every live object.
pub fn misplaced(before: Heap, after: Heap, walked: Walk, order: Order) -> List<Misplaced> {
  require walked.differences.is_empty()

  match order {
    :unmoved => walked.met
      .filter(id => before.address_of(id) != after.address_of(walked.pairing.survivor_of(id)))
      .map(id => Misplaced.moved(id))
    :sliding => {
      var by_address = copy walked.met
      by_address.sort_by_int(id => id)
      out_of_sequence(by_address, walked)
    }
    :breadth_first => out_of_sequence(walked.met, walked)
    :depth_first => out_of_sequence(preorder(before), walked)
  }
}

// Ids are in address order, so they can be compared in place of addresses.
fn out_of_sequence(sequence: [Id], walked: Walk) -> List<Misplaced> {
  var found = List<Misplaced>()
  for i in 1..sequence.size {
    if walked.pairing.survivor_of(sequence[i]) < walked.pairing.survivor_of(sequence[i - 1]) {
      found.push(:early(sequence[i], sequence[i - 1]))
    }
  }

  found
}

// This keeps a stack of its own, since a heap may be one chain of millions of objects.
fn preorder(heap: Heap) -> List<Id> {
  var sequence = List<Id>(), is_seen = List.filled(heap.objects.size, false)
  var waiting: List<Target> = heap.roots.reversed()
  while waiting.pop() is some(target) {
    if target is :object(id) and not is_seen[id] {
      is_seen[id] = true
      sequence.push(id)
      for field in reverse heap.fields_of(id) { waiting.push(field) }
    }
  }

  sequence
}
