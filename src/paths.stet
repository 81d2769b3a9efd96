// Shortest paths to a heap's objects, found by one breadth-first search.
//
// A path reads like `roots[2].1.0{500}.1`: root 2, its field 1, then field 0 five hundred times,
// and then field 1. A run of one step is stored as a whole, so a long list costs no more to print
// than a short one.
import ./heap { Heap, Id, Slot }
import ./image { hex }

// Shorter runs are easier to read when they're written out.
const shortest_counted_run = 4

type Run { from: Id, field: u16, repeats: u32 }

// How the shortest path to an object ends.
type Way = unreached | root(u32) | run(Run)

pub type Paths {
  ways: List<Way>,
  lengths: List<u32>,                   // The number of steps after the root.
  pub readonly reached: List<Id> = [],  // Nearest first.
}

pub fn Paths.from_roots(heap: Heap) -> Paths {
  var paths = Paths {
    ways: List.filled(heap.objects.size, Way.unreached),
    lengths: List.filled(heap.objects.size, u32(0)),
  }

  for index, root in heap.roots {
    if root is :object(id) { paths.reach(id, :root(u32(index)), 0) }
  }

  var next = 0
  while next < paths.reached.size {
    holder = paths.reached[next]
    next += 1
    for index, field in heap.fields_of(holder) {
      if field is :object(id) {
        paths.reach(id, paths.way_through(holder, u16(index)), paths.lengths[holder] + 1)
      }
    }
  }

  paths
}

fn Paths.reach(edit self, id: Id, way: Way, length: u32) {
  if @has(id) { return }
  @ways[id] = way
  @lengths[id] = length
  @reached.push(id)
}

fn Paths.way_through(self, holder: Id, field: u16) -> Way {
  if @ways[holder] is :run(run) and run.field == field {
    :run(Run { ..run, repeats: run.repeats + 1 })
  } else {
    :run(Run { from: holder, field, repeats: 1 })
  }
}

fn Paths.way_to(self, slot: Slot) -> Way {
  match slot {
    :root(index) => :root(index)
    :field(holder, index) => @way_through(holder, index)
  }
}

pub fn Paths.has(self, id: Id) -> Bool { @ways[id] is not :unreached }

// The number of steps after the root, for a path that ends with this reference.
pub fn Paths.length_of(self, slot: Slot) -> Int {
  if slot is :field(holder, _) { Int(@lengths[holder]) + 1 } else { 0 }
}

pub fn Paths.ends_with(self, id: Id, slot: Slot) -> Bool { @ways[id] == @way_to(slot) }

// If the path has more than max_runs runs, its start is left out, as in `<90 steps to 0x1f8>.1.0`.
// That keeps the time to print it constant.
pub fn Paths.to_object(self, heap: Heap, id: Id, max_runs: Int?) -> Text {
  @text(heap, @ways[id], max_runs)
}

pub fn Paths.to_slot(self, heap: Heap, slot: Slot, max_runs: Int?) -> Text {
  @text(heap, @way_to(slot), max_runs)
}

fn Paths.text(self, heap: Heap, last: Way, max_runs: Int?) -> Text {
  var pieces = List<Text>(), way = last
  while way is :run(run) {
    pieces.push(run_text(run))
    way = @ways[run.from]
    if way is :run(_) and pieces.size == max_runs {
      steps = Int(@lengths[run.from]).with_noun("step")
      return "<{steps} to {hex(heap.address_of(run.from))}>{pieces.reversed().join("")}"
    }
  }

  :root(index) = way else panic("only a reached object has a path")
  "roots[{index}]{pieces.reversed().join("")}"
}

fn run_text(run: Run) -> Text {
  step = ".{run.field}"
  if run.repeats < shortest_counted_run {
    step.repeat(run.repeats)
  } else {
    "{step}\{{run.repeats}}"
  }
}
