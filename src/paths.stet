// Shortest paths to a heap's objects, found by one breadth-first search.
//
// A path reads like `roots[2].1.0{500}.1`: root 2, its field 1, then field 0 five hundred times,
// and then field 1. A run of one step is stored as a whole, so a long list costs no more to print
// than a short one.
import ./heap { Heap, Id, Slot }
import ./image { hex, word_size }

// Shorter runs are easier to read when they're written out.
const shortest_counted_run = 4

// A step through data is only for garbage. It has the offset of a word that looks like an address.
type Step = field(u16) | data(u32)
type Run { from: Id, step: Step, repeats: u32 }

// How the shortest path to an object ends. A head is an object at which paths start, like a root.
type Way = unreached | root(u32) | head(Id) | run(Run)

pub type Paths {
  ways: List<Way>,
  lengths: List<u32>,                   // The number of steps after the root or the head.
  pub readonly reached: List<Id> = [],  // Nearest first.
  searched: Size = 0,                   // How many of those have had their references followed.
}

// Nothing has been reached yet.
pub fn Paths.new(heap: Heap) -> Paths {
  Paths {
    ways: List.filled(heap.objects.size, Way.unreached),
    lengths: List.filled(heap.objects.size, u32(0)),
  }
}

pub fn Paths.from_roots(heap: Heap) -> Paths {
  var paths = Paths.at_roots(heap)
  while paths.next_holder() is some(holder) { paths.follow_fields(heap, holder, _ => true) }
  paths
}

// This also follows each word of data that's an object's address.
pub fn Paths.through_data(heap: Heap) -> Paths {
  var paths = Paths.at_roots(heap)
  while paths.next_holder() is some(holder) {
    paths.follow_fields(heap, holder, _ => true)
    contents = heap.data_of(holder)
    for at in 0..=contents.size - word_size by word_size {
      if heap.resolve(contents.load_le64(at)) is :object(id) {
        paths.follow(holder, :data(u32(at)), id)
      }
    }
  }

  paths
}

// Adds the paths from these objects to those that are allowed and have no path yet.
pub fn Paths.add_heads(edit self, heap: Heap, heads: [Id], is_allowed: [Bool]) {
  for id in heads { @reach(id, :head(id), 0) }
  while @next_holder() is some(holder) { @follow_fields(heap, holder, id => is_allowed[id]) }
}

fn Paths.at_roots(heap: Heap) -> Paths {
  var paths = Paths(heap)
  for index, root in heap.roots {
    if root is :object(id) { paths.reach(id, :root(u32(index)), 0) }
  }

  paths
}

fn Paths.next_holder(edit self) -> Id? {
  holder = try @reached.get(@searched)
  @searched += 1
  holder
}

fn Paths.follow_fields(edit self, heap: Heap, holder: Id, is_allowed: fn(Id) -> Bool) {
  for index, field in heap.fields_of(holder) {
    if field is :object(id) and is_allowed(id) { @follow(holder, :field(u16(index)), id) }
  }
}

fn Paths.follow(edit self, holder: Id, step: Step, id: Id) {
  @reach(id, @way_through(holder, step), @lengths[holder] + 1)
}

fn Paths.reach(edit self, id: Id, way: Way, length: u32) {
  if @has(id) { return }
  @ways[id] = way
  @lengths[id] = length
  @reached.push(id)
}

fn Paths.way_through(self, holder: Id, step: Step) -> Way {
  if @ways[holder] is :run(run) and run.step == step {
    :run(Run { ..run, repeats: run.repeats + 1 })
  } else {
    :run(Run { from: holder, step, repeats: 1 })
  }
}

fn Paths.way_to(self, slot: Slot) -> Way {
  match slot {
    :root(index) => :root(index)
    :field(holder, index) => @way_through(holder, :field(index))
  }
}

pub fn Paths.has(self, id: Id) -> Bool { @ways[id] is not :unreached }

pub fn Paths.is_head(self, id: Id) -> Bool { @ways[id] is :head(_) }

// The number of steps after the root, for a path that ends with this reference.
pub fn Paths.length_of(self, slot: Slot) -> Int {
  if slot is :field(holder, _) { Int(@lengths[holder]) + 1 } else { 0 }
}

pub fn Paths.ends_with(self, id: Id, slot: Slot) -> Bool { @ways[id] == @way_to(slot) }

// If the path has more than max_runs runs, its start is left out, as in `<90 steps to 0x1f8>.1.0`.
// That keeps the time to print it constant.
pub fn Paths.to_object(self, heap: Heap, id: Id, max_runs: Int?) -> Text {
  @text(heap, @ways[id], max_runs)
}

pub fn Paths.to_slot(self, heap: Heap, slot: Slot, max_runs: Int?) -> Text {
  @text(heap, @way_to(slot), max_runs)
}

fn Paths.text(self, heap: Heap, last: Way, max_runs: Int?) -> Text {
  var pieces = List<Text>(), way = last
  while way is :run(run) {
    pieces.push(run_text(run))
    way = @ways[run.from]
    if way is :run(_) and pieces.size == max_runs {
      steps = Int(@lengths[run.from]).with_noun("step")
      return "<{steps} to {hex(heap.address_of(run.from))}>{pieces.reversed().join("")}"
    }
  }

  start = match way {
    :root(index) => "roots[{index}]"
    :head(id) => hex(heap.address_of(id))
    else => panic("only a reached object has a path")
  }

  start + pieces.reversed().join("")
}

fn run_text(run: Run) -> Text {
  step = match run.step {
    :field(index) => ".{index}"
    :data(at) => ".data[{at}]"
  }

  if run.repeats < shortest_counted_run {
    step.repeat(run.repeats)
  } else {
    "{step}\{{run.repeats}}"
  }
}
