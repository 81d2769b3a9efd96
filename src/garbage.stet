// Explains the objects that should have been collected.
//
// No root leads to garbage, so its paths start where its dead structure does. If it's exactly what
// a collector would keep by taking data for references, they lead from the roots through that data.
import ./finding { Fault, Finding }
import ./heap { Heap, Id, Target }
import ./paths { Paths }
import ./recovery { take_one }

pub data Garbage {
  findings: List<Finding>,
  paths: Paths,  // In the heap from before if the garbage is pinned, and otherwise from after.
}

// `live` has the paths in the heap from before, and `is_needed` is for the objects from after.
pub fn find(before: Heap, after: Heap, live: Paths, is_needed: [Bool]) -> Garbage? {
  leftovers = unreachable(after, is_needed)
  if leftovers.is_empty() { return none }

  (garbage, spare_copies) = separate_spare_copies(before, after, live, leftovers)
  var found = as_pinned(before, after, live, garbage) else as_dead_structures(after, garbage)
  found.findings.append(spare_copies)
  found
}

// An unneeded object that can still be reached is behind a broken reference, which is reported.
fn unreachable(after: Heap, is_needed: [Bool]) -> List<Id> {
  var is_held = copy is_needed, waiting = copy after.roots
  for id, is_kept in is_needed {
    if is_kept { waiting.extend(after.fields_of(Id(id))) }
  }

  mark_from(after, waiting, edit is_held)
  var ids = List<Id>()
  for id, held in is_held {
    if not held { ids.push(Id(id)) }
  }

  ids
}

// Marks all that these references lead to, without going through an object that's marked already.
fn mark_from(heap: Heap, take waiting: List<Target>, edit is_marked: [Bool]) {
  while waiting.pop() is some(target) {
    if target is :object(id) and not replace(edit is_marked[id], true) {
      waiting.extend(heap.fields_of(id))
    }
  }
}

// A leftover is a spare copy if it looks like a live object, and there's no dead one that it could
// be.
fn separate_spare_copies(
  before: Heap,
  after: Heap,
  live: Paths,
  leftovers: [Id],
) -> (List<Id>, List<Finding>) {
  var dead_counts = Map<u64, Int>()
  for id, object in before.objects {
    if not live.has(Id(id)) { dead_counts.increment(object.fingerprint) }
  }

  var garbage = List<Id>(), others = List<Id>()
  for id in leftovers {
    if take_one(edit dead_counts, after.objects[id].fingerprint) {
      garbage.push(id)
    } else {
      others.push(id)
    }
  }

  var copies = List<Finding>()
  if others.is_empty() { return (garbage, copies) }
  var nearest = Map<u64, Id>()
  for id in reverse live.reached { nearest[before.objects[id].fingerprint] = id }
  for id in others {
    if nearest.get(after.objects[id].fingerprint) is some(original) {
      copies.push(Finding { fault: :spare_copy, subject: :spare_copy(original, id) })
    } else {
      garbage.push(id)
    }
  }

  (garbage, copies)
}

fn as_pinned(before: Heap, after: Heap, live: Paths, garbage: [Id]) -> Garbage? {
  paths = Paths.through_data(before)
  pinned = paths.reached.filter(id => not live.has(id))
  if pinned.size != garbage.size or checksum(before, pinned) != checksum(after, garbage) {
    return none
  }

  Garbage { findings: pinned.map(id => Finding { fault: :pinned, subject: :pinned(id) }), paths }
}

// It's the same for the same contents in any order.
fn checksum(heap: Heap, ids: [Id]) -> u64 {
  var sum: u64 = 0
  for id in ids { sum = sum +% heap.objects[id].fingerprint }
  sum
}

fn as_dead_structures(after: Heap, garbage: [Id]) -> Garbage {
  var is_garbage = List.filled(after.objects.size, false)
  var has_referrer = List.filled(after.objects.size, false)
  for holder in garbage {
    is_garbage[holder] = true
    for field in after.fields_of(holder) {
      if field is :object(id) { has_referrer[id] = true }
    }
  }

  heads = garbage.filter(id => not has_referrer[id])
  var paths = Paths(after)
  paths.add_heads(after, heads, is_garbage)

  // What's left is on or behind a cycle, so mark it from as many starts as it takes. No start leads
  // to a later one. Taken from last to first, each is then a head unless it's been reached already.
  var is_marked = List.filled_by(after.objects.size, id => not is_garbage[id] or paths.has(Id(id)))
  var starts = List<Id>()
  for id in reverse garbage {
    if is_marked[id] { continue }
    starts.push(id)
    mark_from(after, [:object(id)], edit is_marked)
  }

  for id in reverse starts {
    if not paths.has(id) { paths.add_heads(after, [id], is_garbage) }
  }

  fault: Fault = if heads.is_empty() { :dead_cycle } else { :garbage }
  Garbage { findings: paths.reached.map(id => Finding { fault, subject: :leftover(id) }), paths }
}
