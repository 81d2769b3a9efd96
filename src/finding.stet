// What can be wrong with a collection, and the mistake that most likely caused it.
import ./coverage { Flaw }
import ./heap { Id, Slot }
import ./image { Range }
import ./order { Misplaced }
import ./survey { Reference }

// A report lists the faults in this order, which puts causes ahead of their usual consequences.
pub table Fault    | title: Str                        | mistake: Str {
  misaligned       | "misaligned object"               | "A size wasn't rounded up to whole words. Every object has to start at a multiple of 8."
  stale            | "stale reference"                 | "The object moved, but this root or field wasn't updated. Check that every one is forwarded, even if its object has been seen before."
  split            | "split sharing"                   | "A shared object was copied again. Leave a forwarding address in the original, and look for one before copying."
  merged           | "merged objects"                  | "Objects with equal contents were treated as one. Only an address says whether an object has been seen before."
  never_copied     | "lost object (never copied)"      | "This root or field was never scanned. Check the loops' bounds, and that the scan goes on until it catches up."
  freed            | "lost object (freed while live)"  | "The trace missed this root or field, or the sweep freed a marked object."
  overwritten      | "lost object (overwritten)"       | "Its space was reused or its header was destroyed. Check that it was traced, and that sizes are rounded up to whole words."
  unlinked         | "lost object (unlinked)"          | "The reference was overwritten, perhaps from a forwarding address that was never set."
  misdirected      | "wrong reference"                 | "The wrong value was stored. Check the address arithmetic, and that each reference is forwarded just once."
  resized          | "changed header"                  | "A header was overwritten, or rebuilt with the wrong counts."
  relocated_data   | "data treated as a reference"     | "Data that looks like an address was forwarded. Only the words that the header counts are references."
  changed_data     | "changed data"                    | "The copy was too short, or something was written over it, such as a neighbor or a free-list link."
  marked           | "mark left set"                   | "Marks aren't cleared afterward, so the next collection will skip these objects."
  live_overlap     | "live bytes given away"           | "A free or padding range starts too early or ends too late. Check how sizes are rounded and how blocks are joined."
  double_free      | "bytes declared twice"            | "A block was freed twice, or stayed on the free list after it was joined to its neighbor."
  leak             | "bytes with no owner"             | "Space fell off the free list, or a remainder that's too small to use wasn't declared as padding."
  lost_with_holder | "lost object (behind another)"    | "The objects that refer to these are missing or damaged. Mend the other faults first."
  garbage          | "leftover garbage"                | "These were copied or kept without being reached from a root. Check that the sweep covers the whole heap, and that only roots start the trace."
  dead_cycle       | "leftover garbage (cycles)"       | "All of it is on or behind a cycle, which counting references can't free."
  pinned           | "leftover garbage (held by data)" | "Data that looks like an address was traced. Only the words that the header counts are references."
  spare_copy       | "spare copy"                      | "A live object was copied twice, or its old place wasn't declared free."
  size_changed     | "heap changed size"               | "Free space was cut off, or the heap was grown. Return as many bytes as there were."
  overpadded       | "too much padding"                | "Space that could be used again was declared as padding. Declare it free."
  misordered       | "wrong order"                     | "The collection is otherwise correct, but it places objects in another order than the exercise's."
}

// What a finding is about. An id is one from before the collection, unless it says otherwise.
pub type Subject =
  | reference(Slot, is_object_gone: Bool)
  | misaligned(Reference)
  | gone(Id)
  | leftover(Id)  // The id is from after.
  | pinned(Id)
  | spare_copy(original: Id, spare: Id)  // The second id is from after.
  | contents(Id)
  | mark(Id)
  | space(Flaw)
  | heap_size
  | padding(Range)
  | position(Misplaced)

pub data Finding { fault: Fault, subject: Subject }
