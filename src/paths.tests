import ./exercise { Exercise }
import ./garbage
import ./generate { Shape }
import ./heap { Target }
import ./image { Image }
import ./sketch { sketch }

fn paths_in(text: Str, max_runs: Int? = none) -> List<Text> {
  found = Heap(sketch(0x1000, text))
  paths = Paths.from_roots(found)
  paths.reached.map(id => paths.to_object(found, id, max_runs))
}

test "the shortest way wins, and garbage has none" {
  expect paths_in("- a | a>b,c b>c c>a dead>a") == ["roots[1]", "roots[1].0", "roots[1].1"]
}

test "a long run is counted" {
  expect paths_in("a | a>b b>c c>d d>e e>-,f f")[3..]
    == ["roots[0].0.0.0", `roots[0].0{4}`, `roots[0].0{4}.1`]
}

test "a path with many turns loses its start" {
  expect paths_in("a | a>b b>-,c c>d d>-,e e", 2)[2..]
    == ["roots[0].0.1", "<1 step to 0x1018>.1.0", "<2 steps to 0x1038>.0.1"]
}

// Follows a printed path, and returns where it leads and its number of steps.
fn follow(found: Heap, path: Str) -> (Target, Int) {
  parts = path.split('.').list()
  var target = start_of(found, parts[0]), steps = 0
  for part in parts[1..] {
    (field, repeats) = part.trim_suffix("}").cut('{')
    for _ in 0..number(repeats else "1") {
      :object(id) = target else panic("{path} goes through null")
      target = if field.strip_prefix("data[") is some(at) {
        found.resolve(found.data_of(id).load_le64(number(at.trim_suffix("]"))))
      } else {
        found.fields_of(id)[number(field)]
      }

      steps += 1
    }
  }

  (target, steps)
}

fn start_of(found: Heap, text: Str) -> Target {
  if text.strip_prefix("roots[") is some(index) {
    return found.roots[number(index.trim_suffix("]"))]
  }

  head = found.objects.find_where(object => hex(found.address_at(object.offset)) == text)
  :object(Id(head else panic("there's no object at {text}")))
}

fn number(text: Str) -> Int { text.to_int() else panic("{text} isn't a number") }

test "each path leads to its object, and no reference is a shortcut" (
  shape: Shape,
  count: u8,
  seed: u64,
) {
  expect_shortest_paths(Heap(generate.heap(shape, count, seed)))
}

test "the paths in any exercise are shortest too" (drawn: Exercise) {
  expect_shortest_paths(Heap(drawn.image()))
}

fn expect_shortest_paths(found: Heap) {
  paths = Paths.from_roots(found)
  var steps = Map<Id, Int>()
  for id in paths.reached {
    (target, length) = follow(found, paths.to_object(found, id, none))
    expect target == :object(id)
    steps[id] = length
  }

  for root in found.roots {
    if root is :object(id) { expect steps[id] == 0 }
  }

  for holder, length in steps {
    for index, field in found.fields_of(holder) {
      slot = Slot.field(holder, u16(index))
      expect follow(found, paths.to_slot(found, slot, none)) == (field, length + 1)
      expect paths.length_of(slot) == length + 1
      if field is :object(id) { expect steps[id] <= length + 1 }
    }
  }
}

// Returns each printed path's number of steps, after checking that it leads to its object.
fn lengths(found: Heap, paths: Paths) -> Map<Id, Int> {
  Map.of(paths.reached, id => {
    (target, length) = follow(found, paths.to_object(found, id, none))
    expect target == :object(id)
    (id, length)
  })
}

test "neither a reference nor a word of data is a shortcut for a path through data" (
  drawn: Exercise,
) {
  for image in [drawn.image(), generate.heap(:decoys, 20, drawn.seed)] {
    found = Heap(image)
    steps = lengths(found, Paths.through_data(found))
    for holder, length in steps {
      words = found.data_of(holder).chunks(8).filter_map(word => word.le64(0))
      for target in found.fields_of(holder) + words.map(word => found.resolve(word)) {
        if target is :object(id) { expect steps[id] <= length + 1 }
      }
    }
  }
}

test "a path to garbage is a shortest one from its head" (drawn: Exercise) {
  image = Exercise { ..drawn, roots: [] }.image()
  found = Heap(image)
  is_needed = List.filled(found.objects.size, false)
  dead = garbage.find(found, found, Paths.from_roots(found), is_needed) else {
    expect found.objects.is_empty()
    return
  }

  steps = lengths(found, dead.paths)
  expect steps.size == found.objects.size
  for id, length in steps {
    path = dead.paths.to_object(found, id, none)
    :object(head) = start_of(found, path.cut('.').0) else panic("a head is an object")
    rooted = Heap(Image { ..image, roots: [found.address_of(head)] })
    expect length == lengths(rooted, Paths.from_roots(rooted))[id]
  }
}

test "nothing leads to a head of garbage, unless the head leads back to it" (drawn: Exercise) {
  image = Exercise { ..drawn, roots: [] }.image()
  found = Heap(image)
  is_needed = List.filled(found.objects.size, false)
  dead = garbage.find(found, found, Paths.from_roots(found), is_needed) else return
  reach = List.filled_by(found.objects.size, id => {
    Paths.from_roots(Heap(Image { ..image, roots: [found.address_of(Id(id))] }))
  })

  heads = dead.paths.reached.filter(id => dead.paths.is_head(id))
  for head in heads {
    for other in dead.paths.reached {
      if other != head and reach[other].has(head) {
        expect reach[head].has(other) and not heads.has(other)
      }
    }
  }
}
