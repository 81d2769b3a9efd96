// Decides whether a collection was correct.
import ./heap { Heap }
import ./image { Image, Range }
import ./layout
import ./order { Misplaced, Order }
import ./padding
import ./pairing { Pairing }
import ./walk { Walk }

part proofs/judge

// The reason that a heap can't be the start of an exercise.
pub table Unfit | message: Str {
  bad_coverage  | "some bytes have no owner, or more than one"
  stray         | "a reference doesn't lead to an object"
  marked        | "an object is marked"
}

pub fn check_exercise(before: Heap) fails Unfit {
  proved require heap.is_scanned(before)
  claim never panics
  claim terminates

  // It accepts every sound exercise, and nothing else.
  spec found = heap.offsets_of(before.objects)
  claim succeeds == layout.is_exercise(before.image, found)
  claim every objects: List<u32> {
    if layout.is_exercise(before.image, objects) { succeeds }
  }

  prove every objects: List<u32> {
    if layout.is_exercise(before.image, objects) { layout.is_exercise(before.image, found) }
  } by {
    prove every address: u64 {
      layout.is_null_or_object(before.image, objects, address)
        == layout.is_null_or_object(before.image, found, address)
    }
  }

  if not before.flaws.is_empty() { fail :bad_coverage }
  if before.roots.has(:stray) { fail :stray }
  for id, object in before.objects {
    invariant every i in 0..id { layout.is_sound(before.image, found, found[i]) }

    prove every index in 0..Int(layout.field_count(before.image, found[id])) {
      (before.fields_of(u32(id))[index] is not :stray) == layout.is_null_or_object(
        before.image,
        found,
        layout.reference(before.image, found[id], index),
      )
    }

    if before.fields_of(u32(id)).has(:stray) { fail :stray }
    if object.header.mark != 0 { fail :marked }
  }
}

// What an exercise asks for, beyond a correct collection.
pub data Requirements { same_size: Bool = false, max_padding: u32? = none, order: Order? = none }

// The cases after `incorrect` are for a correct collection, and give the first requirement that it
// breaks.
pub type Verdict =
  | correct(Pairing)
  | roots_changed
  | incorrect(Walk)
  | size_changed(Pairing)
  | overpadded(Pairing, stretches: List<Range>)
  | misordered(Order, Pairing, List<Misplaced>)

// What SPEC.md asks of a collection, if this pairing says where each object went.
pub spec fn is_collection(before: Heap, after: Heap, pairing: Pairing) -> Bool {
  // What the roots lead to hasn't changed.
  walk.is_faithful(before, after, pairing)
    // Each object in the returned heap stands for one from before, which wasn't garbage.
    and pairing.backward.size == after.objects.size
    and not pairing.backward.has(none)
    and walk.pairs_only_live(before, pairing)
    // No byte is leaked, or could be handed out while it's in use.
    and layout.is_tiled_by(after.image, heap.offsets_of(after.objects))
}

pub spec fn is_solution(
  before: Heap,
  after: Heap,
  pairing: Pairing,
  required: Requirements,
) -> Bool {
  is_collection(before, after, pairing)
    and meets_size(before, after, required)
    and meets_padding(after, required)
    and if required.order is some(rule) {
      order.is_in_order(before, after, pairing, rule)
    } else {
      true
    }
}

pub spec fn meets_size(before: Heap, after: Heap, required: Requirements) -> Bool {
  not required.same_size or after.image.bytes.size == before.image.bytes.size
}

pub spec fn meets_padding(after: Heap, required: Requirements) -> Bool {
  if required.max_padding is some(limit) { not padding.exceeds(after.image, limit) } else { true }
}

pub fn decide(before: Heap, after: Heap, required: Requirements = Requirements {}) -> Verdict {
  // A verdict never goes by the objects that a diagnosis guessed at.
  proved require heap.is_scanned(before) and heap.is_scanned(after)

  // Only a correct collection passes, and only in the order that's required.
  claim if result is :correct(pairing) { is_solution(before, after, pairing, required) }

  // Every such collection passes.
  claim every pairing: Pairing {
    if is_solution(before, after, pairing, required) { result is :correct(_) }
  }

  // It always comes to a verdict.
  claim never panics
  claim terminates

  // Just the first requirement that's broken is reported, and only of a correct collection.
  claim if result is :size_changed(pairing) {
    is_collection(before, after, pairing) and not meets_size(before, after, required)
  }

  claim if result is :overpadded(pairing, _) {
    is_collection(before, after, pairing)
      and meets_size(before, after, required)
      and not meets_padding(after, required)
  }

  // A student who is told that only the order is wrong can believe it.
  claim if result is :misordered(rule, pairing, _) {
    required.order == rule
      and is_solution(before, after, pairing, Requirements { ..required, order: none })
      and not order.is_in_order(before, after, pairing, rule)
  }

  if before.roots.size != after.roots.size { return :roots_changed }
  walked = Walk(before, after)
  proof if walked.differences.is_empty() { walk.live_is_paired(before, after, walked.pairing) }

  is_correct = walked.differences.is_empty()
    and after.flaws.is_empty()
    and not walked.pairing.backward.has(none)
  if not is_correct { return :incorrect(walked) }

  if required.same_size and after.image.bytes.size != before.image.bytes.size {
    return :size_changed(walked.pairing)
  }

  if required.max_padding is some(limit) {
    too_long = padding.too_long(after.image, limit)
    if not too_long.is_empty() { return :overpadded(walked.pairing, too_long) }
  }

  if required.order is some(rule) {
    prove every right: Pairing {
      if is_solution(before, after, right, required) {
        order.is_in_order(before, after, walked.pairing, rule)
      }
    } by {
      order.same_pairs_same_order(before, after, right, walked.pairing, rule)
    }

    misplaced = order.misplaced(before, after, walked, rule)
    if not misplaced.is_empty() { return :misordered(rule, walked.pairing, misplaced) }
  }

  :correct(walked.pairing)
}
