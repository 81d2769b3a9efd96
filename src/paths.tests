import ./exercise { Exercise }
import ./generate { Shape }
import ./heap { Target }
import ./sketch { sketch }

fn paths_in(text: Str, max_runs: Int? = none) -> List<Text> {
  found = Heap(sketch(0x1000, text))
  paths = Paths.from_roots(found)
  paths.reached.map(id => paths.to_object(found, id, max_runs))
}

test "the shortest way wins, and garbage has none" {
  expect paths_in("- a | a>b,c b>c c>a dead>a") == ["roots[1]", "roots[1].0", "roots[1].1"]
}

test "a long run is counted" {
  expect paths_in("a | a>b b>c c>d d>e e>-,f f")[3..]
    == ["roots[0].0.0.0", `roots[0].0{4}`, `roots[0].0{4}.1`]
}

test "a path with many turns loses its start" {
  expect paths_in("a | a>b b>-,c c>d d>-,e e", 2)[2..]
    == ["roots[0].0.1", "<1 step to 0x1018>.1.0", "<2 steps to 0x1038>.0.1"]
}

// Follows a printed path, and returns where it leads and its number of steps.
fn follow(found: Heap, path: Str) -> (Target, Int) {
  parts = path.split('.').list()
  var target = found.roots[number(parts[0].trim_prefix("roots[").trim_suffix("]"))], steps = 0
  for part in parts[1..] {
    (field, repeats) = part.trim_suffix("}").cut('{')
    for _ in 0..number(repeats else "1") {
      :object(id) = target else panic("{path} goes through null")
      target = found.fields_of(id)[number(field)]
      steps += 1
    }
  }

  (target, steps)
}

fn number(text: Str) -> Int { text.to_int() else panic("{text} isn't a number") }

test "each path leads to its object, and no reference is a shortcut" (
  shape: Shape,
  count: u8,
  seed: u64,
) {
  expect_shortest_paths(Heap(generate.heap(shape, count, seed)))
}

test "the paths in any exercise are shortest too" (drawn: Exercise) {
  expect_shortest_paths(Heap(drawn.image()))
}

fn expect_shortest_paths(found: Heap) {
  paths = Paths.from_roots(found)
  var steps = Map<Id, Int>()
  for id in paths.reached {
    (target, length) = follow(found, paths.to_object(found, id, none))
    expect target == :object(id)
    steps[id] = length
  }

  for root in found.roots {
    if root is :object(id) { expect steps[id] == 0 }
  }

  for holder, length in steps {
    for index, field in found.fields_of(holder) {
      slot = Slot.field(holder, u16(index))
      expect follow(found, paths.to_slot(found, slot, none)) == (field, length + 1)
      expect paths.length_of(slot) == length + 1
      if field is :object(id) { expect steps[id] <= length + 1 }
    }
  }
}
