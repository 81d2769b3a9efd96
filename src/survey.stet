// Takes a second look at which bytes of a failed heap are objects.
//
// The scan goes by the declared ranges, so a wrong range misleads it. One that ends too late hides
// the next object's header, and one that's too short uncovers old bytes that may look like a
// header. The references are better evidence. These are guesses, so they're only used to explain a
// failure.
import ./heap { Heap, Id, Slot }
import ./image { Range, word_size }
import ./recovery { take_one }
import ./stretches
import ./walk { Walk }

// A root or a field from before the collection, and the address that it holds now.
pub data Reference { slot: Slot, address: u64 }

pub data Survey {
  offsets: List<u32>?,  // Of the objects that the heap seems to hold. None if the scan was right.
  unaligned: List<Reference>,  // Those that were met and don't hold a multiple of 8.
}

// `live` has the objects from before that the roots lead to.
pub fn Survey.new(before: Heap, after: Heap, live: [Id], walked: Walk) -> Survey {
  declared = Declared { runs: stretches.of(after.image.free + after.image.padding) }
  heap_end = after.image.bytes.size
  var trail = follow_broken_references(before, after, walked, declared, heap_end)
  offsets = objects(before, after, live, declared, trail)

  // If sizes weren't rounded up, the heap may end inside an aligned object's last word. That can't
  // be one of the heap's objects, but it may be the only way to a misaligned one.
  if heap_end % word_size != 0 {
    trail = follow_broken_references(before, after, walked, declared, heap_end.round_up(word_size))
  }

  Survey { offsets, unaligned: trail.unaligned }
}

pub fn broken_references(after: Heap, walked: Walk) -> List<Reference> {
  walked.broken_references().map(slot => {
    Reference { slot, address: after.address_in(walked.pairing.slot_after(slot)) }
  })
}

fn objects(before: Heap, after: Heap, live: [Id], declared: Declared, trail: Trail) -> List<u32>? {
  if trail.hidden.is_empty() and after.flaws.is_empty() { return none }

  var whole = List<Id>(), overlapped = List<Id>()
  for id, object in after.objects {
    if declared.touches(object.range()) { overlapped.push(Id(id)) } else { whole.push(Id(id)) }
  }

  if trail.hidden.is_empty() and overlapped.is_empty() { return none }

  // An object is needed if a reference leads to it, or if it's like a live one that's missing.
  var missing = Map<u64, Int>()
  for id in live {
    if not trail.is_found[id] { missing.increment(before.objects[id].fingerprint) }
  }

  var needed = List<Range>(), spare = List<Range>()
  for position, id in whole + overlapped {
    object = after.objects[id]
    if trail.is_referenced[id] or take_one(edit missing, object.fingerprint) {
      needed.push(object.range())
    } else if position < whole.size {
      spare.push(object.range())
    }
  }

  offsets = first_come(needed + trail.hidden + spare, after.image.bytes.size)
  if offsets == after.objects.map(object => object.offset) { none } else { offsets }
}

// What the references lead to, if they're followed by address, without regard to the scan.
type Trail {
  is_found: List<Bool>,       // For each object from before, whether one leads to its copy.
  is_referenced: List<Bool>,  // For each from after, whether one leads to it.
  hidden: List<Range> = [],   // The copies that the scan missed.
  unaligned: List<Reference> = [],
}

fn follow_broken_references(
  before: Heap,
  after: Heap,
  walked: Walk,
  declared: Declared,
  heap_end: Int,
) -> Trail {
  var trail = Trail {
    is_found: walked.pairing.forward.map(partner => partner is not none),
    is_referenced: walked.pairing.backward.map(partner => partner is not none),
  }

  var waiting = broken_references(after, walked)

  // Each object's data is compared just once, which keeps the time linear.
  var is_compared = copy trail.is_found
  while waiting.pop() is some(reference) {
    if reference.address % word_size != 0 {
      trail.unaligned.push(reference)
      continue
    }

    scanned = after.resolve(reference.address)
    if scanned is :object(id) { trail.is_referenced[id] = true }
    :object(original) = before.target_in(reference.slot) else continue
    offset = heap.offset_of(after.image, reference.address) else continue
    bytes = after.image.bytes[offset..]
    header = before.objects[original].header
    fits = offset + header.size() <= heap_end and header.data_start() <= bytes.size
    if not fits or not header.matches(bytes) { continue }

    // An object that's all declared has been freed, however intact its bytes are.
    range = Range { start: u32(offset), size: u32(min(header.size(), bytes.size)) }
    if declared.covers(range) or replace(edit is_compared[original], true) { continue }
    if not bytes[header.data_start()..].starts_with(before.data_of(original)) { continue }

    trail.is_found[original] = true
    if scanned is :stray { trail.hidden.push(range) }
    for index in 0..header.field_count {
      address = bytes.load_le64(word_size * (1 + Int(index)))
      waiting.push(Reference { slot: :field(original, index), address })
    }
  }

  trail
}

// Keeps each candidate that overlaps none that was kept before it. Returns their starts, in order.
fn first_come(candidates: [Range], heap_size: Size) -> List<u32> {
  var is_taken = List.filled(heap_size / word_size, false), starts = List<u32>()
  for range in candidates {
    edit words = is_taken[range.start / word_size..range.end() / word_size]
    if words.has(true) { continue }
    words.fill(true)
    starts.push(range.start)
  }

  starts.sort_by_int(start => start)
  starts
}

// The bytes that are free or padding, as runs in address order, with other bytes between them.
type Declared { runs: List<Range> }

fn Declared.touches(self, range: Range) -> Bool {
  @first_ending_after(range.start) is some(run) and run.start < range.end()
}

fn Declared.covers(self, range: Range) -> Bool {
  @first_ending_after(range.start) is some(run)
    and run.start <= range.start
    and range.end() <= run.end()
}

fn Declared.first_ending_after(self, offset: u32) -> Range? {
  @runs.get(@runs.partition_point(run => run.end() <= offset))
}
