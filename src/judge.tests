import ./collector { Damage, Layout }
import ./exercise { Exercise }
import ./generate { Shape }
import ./image { Image, Range }
import ./plain
import ./sketch { sketch }

fn passes(before: Str, after: Str) -> Bool {
  decide(Heap(sketch(0x1000, before)), Heap(sketch(0x2000, after))) is :correct(_)
}

test "survivors may be anywhere, with any free space and padding around them" {
  before = "a - a | dead>a a>b,c,- b>c c>a,c"
  expect passes(before, "a - a | a>b,c,- b>c c>a,c")
  expect passes(before, "a - a | free:5 pad:3 c>a,c pad:8 a>b,c,- free:0 b>c free:1")
  expect passes("- | a", "- |") and passes("|", "| free:8")
}

test "twins may trade places, but can't be merged, and one object can't become twins" {
  expect passes("a b | a=x b=x", "b a | a=x b=x")
  expect not passes("a b | a=x b=x", "a a | a=x")
  expect not passes("a a | a=x", "a b | a=x b=x")

  // Unrolling a cycle, or rolling one up, leaves every path's data as it was.
  expect not passes("a | a=x>a", "a | a=x>b b=x>a")
  expect not passes("a | a=x>b b=x>a", "a | a=x>a")
}

test "any other change fails" {
  expect passes("a - | a>b,- b", "a - | a>b,- b")
  expect not passes(
    "a - | a>b,- b",
    each(
      "- a | a>b,- b",
      "a | a>b,- b",
      "a - - | a>b,- b",
      "a - | a>-,b b",
      "a - | a>b,b b",
      "a - | a>b b",
      "a - | a>b,- b=c",
      "a - | a>b,- b=bb",
      "a - | a>b,- !b",
      "a - | a>b+1,- b",
      "a - | a>b,- b dead",
      "a - | a>b,- b junk:1",
    ),
  )
}

test "a byte with two owners fails, and the padding after an object's data is the object's" {
  before = Heap(sketch(0x1000, "a | a"))
  var after = sketch(0x1000, "a | a free:8")
  after.bytes[15] = 0xFF
  expect decide(before, Heap(after)) is :correct(_)
  extra = each(Range { start: 15, size: 1 }, Range { start: 16, size: 8 })
  expect decide(before, Heap(Image { ..after, padding: [extra] })) is :incorrect(_)
}

test "an exercise has to start from a sound heap" {
  expect check_exercise(Heap(sketch(8, "a | a>b b dead>a free:8"))) succeeds
  expect check_exercise(Heap(sketch(8, "a | a junk:8"))) fails :bad_coverage
  expect check_exercise(Heap(sketch(8, each("a+8 | a", "| a>1")))) fails :stray
  expect check_exercise(Heap(sketch(8, "a | !a"))) fails :marked
}

type FewObjects = Int where 0 <= it <= 40
type FewDamages = List<Damage> where it.size <= 3

test "every correct collection passes" (shape: Shape, count: u8, layout: Layout, seed: u64) {
  before = generate.heap(shape, count, seed)
  after = collector.collect(before, layout, seed)
  expect plain.passes(before, after)
  expect decide(Heap(before), Heap(after)) is :correct(_)
}

test "after any damage, the verdict is the plain judge's" (
  shape: Shape,
  count: FewObjects,
  layout: Layout,
  seed: u64,
  damages: FewDamages,
) {
  before = generate.heap(shape, count, seed)
  after = collector.damaged(before, collector.collect(before, layout, seed), damages)
  expect (decide(Heap(before), Heap(after)) is :correct(_)) == plain.passes(before, after)
}

test "any exercise is accepted, and a correct collection of it passes" (
  drawn: Exercise,
  layout: Layout,
) {
  before = drawn.image()
  after = collector.collect(before, layout, drawn.seed)
  expect plain.is_exercise(before) and plain.passes(before, after)
  expect check_exercise(Heap(before)) succeeds
  expect decide(Heap(before), Heap(after)) is :correct(_)
}

test "on any exercise, the verdict is the plain judge's" (
  drawn: Exercise,
  layout: Layout,
  damages: FewDamages,
) {
  before = drawn.image()

  // The second collector frees nothing, which is correct only if there's no garbage.
  for returned in [collector.collect(before, layout, drawn.seed), before] {
    after = collector.damaged(before, returned, damages)
    expect (decide(Heap(before), Heap(after)) is :correct(_)) == plain.passes(before, after)
  }
}

test "the first broken requirement decides the verdict, however the padding is cut" (
  drawn: Exercise,
  layout: Layout,
  damages: FewDamages,
  same_size: Bool,
  limit: u8?,
  is_unmoved: Bool,
) {
  before = drawn.image()
  max_padding = limit.map(bytes => u32(bytes % 40))
  required = Requirements {
    same_size,
    max_padding,
    order: if is_unmoved { :unmoved } else { none },
  }

  correct = collector.collect(before, layout, drawn.seed)
  all_padding = Image { ..correct, free: [], padding: correct.free + correct.padding }
  for after in [correct, all_padding, collector.damaged(before, correct, damages)] {
    for returned in [after, collector.recut(after, drawn.seed)] {
      verdict = decide(Heap(before), Heap(returned), required)
      if not plain.passes(before, after) {
        expect verdict is :incorrect(_) | :roots_changed
      } else if same_size and after.bytes.size != before.bytes.size {
        expect verdict is :size_changed(_)
      } else if max_padding is some(bytes) and not plain.long_padding(after, bytes).is_empty() {
        expect verdict is :overpadded(_, _)
      } else if is_unmoved and collector.breadth_first(before) != collector.breadth_first(after) {
        expect verdict is :misordered(_, _, _)
      } else {
        expect verdict is :correct(_)
      }
    }
  }
}

test "a damaged exercise is accepted just if the plain judge accepts it" (
  drawn: Exercise,
  damages: FewDamages,
) {
  before = collector.damaged(drawn.image(), drawn.image(), damages)
  expect (check_exercise(Heap(before)) succeeds) == plain.is_exercise(before)
}

test "whichever bit of a file is flipped, both judges agree on it" {
  before = sketch(0x1000, "a - | dead>a a=x>b,c free:3 pad:5 b=>c c=x>a,- free:9")
  file = image.encode(each(before, collector.collect(before, :unmoved, 0))) else panic("it's small")
  for bit in 0..8 * file.size {
    var flipped = file
    flipped[bit / 8] ^= u8(1) << (bit % 8)
    found = image.decode(flipped) catch _ { continue }
    expect (check_exercise(Heap(found)) succeeds) == plain.is_exercise(found)
    expect (decide(Heap(before), Heap(found)) is :correct(_)) == plain.passes(before, found)
  }
}

// Nothing but the graph tells these objects apart, which is the hardest case for the pairing.
test "every pair of small graphs of twins gets the plain judge's verdict" {
  names = ["-", "a", "b"]
  var graphs: List<Text> = ["a - | a=x>-", "a - | a=x>a", "a a | a=x>-", "a a | a=x>a"]
  for root in names {
    for first in names {
      for second in names {
        graphs.push("a {root} | a=x>{first} b=x>{second}")
        graphs.push("b {root} | a=x>{first} b=x>{second}")
      }
    }
  }

  for before in graphs {
    for after in graphs {
      expect passes(before, after) == plain.passes(sketch(0x1000, before), sketch(0x2000, after))
    }
  }
}

test "a heap that passes is fit to start an exam's next round" (
  drawn: Exercise,
  layout: Layout,
  damages: List<Damage>,
) {
  before = Heap(drawn.image())
  correct = collector.collect(before.image, layout, drawn.seed)
  for returned in [correct, collector.damaged(before.image, correct, damages)] {
    after = Heap(returned)
    if decide(before, after) is :correct(_) { check_exercise(after) }
  }
}
