// Finds the objects that a collector put at unaligned addresses. The scan can't see them, so only
// the references say where they are.
import ./finding { Finding }
import ./heap { Heap, Id }
import ./image { word_size }
import ./paths { Paths }
import ./survey { Reference }

// Returns a finding for each misaligned object that these references lead to, nearest first.
pub fn findings(before: Heap, after: Heap, paths: Paths, references: [Reference]) -> List<Finding> {
  var misaligned = references.filter_map(reference => {
    (try misaligned_object(before, after, reference), reference)
  })

  if misaligned.is_empty() { return [] }
  var ranks = List.filled(before.objects.size, u32(0))
  for rank, id in paths.reached { ranks[id] = u32(rank) }

  // This is the order in which a breadth-first search meets the references.
  misaligned.sort_by(((_, reference)) => match reference.slot {
    :root(index) => (-1, Int(index))
    :field(holder, index) => (Int(ranks[holder]), Int(index))
  })

  var found = List<Finding>(), reported = Set<Id>()
  for (original, reference) in misaligned {
    if reported.add(original) {
      found.push(Finding { fault: :misaligned, subject: :misaligned(reference) })
    }
  }

  found
}

// Returns the object that the reference should lead to, if it holds an unaligned address and that
// object's header is there.
fn misaligned_object(before: Heap, after: Heap, reference: Reference) -> Id? {
  if reference.address % word_size == 0 { return none }
  :object(original) = before.target_in(reference.slot) else return none
  offset = try heap.offset_of(after.image, reference.address)
  if before.objects[original].header.matches(after.image.bytes[offset..]) { original } else { none }
}
