// What can be wrong with a collection, and the mistake that most likely caused it.
import ./coverage { Flaw }
import ./heap { Id }
import ./order { Misplaced }

// A report lists the faults in this order, which puts causes ahead of their usual consequences.
pub table Fault  | title: Str                    | mistake: Str {
  resized        | "changed header"              | "A header was overwritten, or rebuilt with the wrong counts."
  relocated_data | "data treated as a reference" | "Data that looks like an address was forwarded. Only the words that the header counts are references."
  changed_data   | "changed data"                | "The copy was too short, or something was written over it, such as a neighbor or a free-list link."
  marked         | "mark left set"               | "Marks aren't cleared afterward, so the next collection will skip these objects."
  live_overlap   | "live bytes given away"       | "A free or padding range starts too early or ends too late. Check how sizes are rounded and how blocks are joined."
  double_free    | "bytes declared twice"        | "A block was freed twice, or stayed on the free list after it was joined to its neighbor."
  leak           | "bytes with no owner"         | "Space fell off the free list, or a remainder that's too small to use wasn't declared as padding."
  misordered     | "wrong order"                 | "The collection is otherwise correct, but it places objects in another order than the exercise's."
}

// What a finding is about. An id is one from before the collection, unless it says otherwise.
pub type Subject = contents(Id) | mark(Id) | space(Flaw) | position(Misplaced)

pub data Finding { fault: Fault, subject: Subject }
