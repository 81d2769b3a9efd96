import ./collector
import ./generate { Shape }
import ./plain
import ./sketch { sketch }

test "the stretches that are too long are the plain judge's, in address order" (
  blocks: List<(Bool, u8)>,
  limit: u8,
  seed: u64,
) {
  words = blocks.map(((is_free, size)) => "{if is_free { "free" } else { "pad" }}:{size % 6}")
  whole = sketch(0x1000, "| {words.join(" ")}")
  for cut in [whole, collector.recut(whole, seed)] {
    expect too_long(cut, limit % 12).map(range => (cut.base + range.start, Int(range.size)))
      == plain.long_padding(whole, limit % 12)
  }
}

test "the bytes that round up an object's data aren't padding" {
  expect too_long(sketch(8, "a | a pad:8"), 8).is_empty()
}

test "a limit of 8 allows a generated heap's own padding" (shape: Shape, count: u8, seed: u64) {
  expect too_long(generate.heap(shape, count, seed), 8).is_empty()
}
