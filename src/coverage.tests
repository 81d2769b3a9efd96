const heap_size = 8

type Position = u32 where it < heap_size

fn block(start: u32, size: u32, owner: Owner = :free) -> Block {
  Block { range: Range { start, size }, owner }
}

fn holds(range: Range, byte: Int) -> Bool { range.start <= byte < range.end() }

test "blocks that tile the heap have no flaws" {
  expect audit([], 0).is_empty()
  expect audit([block(0, 3), block(3, 1), block(4, 4)], 8).is_empty()
}

test "an overlap and a gap of the same size don't cancel out" {
  first = block(0, 4, :object)
  second = block(3, 4, :padding)
  expect audit([first, second], 8)
    == [:overlap(Range { start: 3, size: 1 }, first, second), :gap(Range { start: 7, size: 1 })]
}

test "the flaws are just the bytes with no owner or several" (ends: List<(Position, Position)>) {
  blocks = ends
    .map(((a, b)) => block(min(a, b), max(a, b) - min(a, b) + 1))
    .sorted_by(block => block.range.start)
  flaws = audit(blocks, heap_size)
  for byte in 0..heap_size {
    owners = blocks.count(block => holds(block.range, byte))
    expect (owners == 0) == flaws.any(flaw => flaw is :gap(range) and holds(range, byte))
    expect (owners > 1) == flaws.any(flaw => flaw is :overlap(range, _, _) and holds(range, byte))
    for flaw in flaws {
      if flaw is :overlap(range, first, second) and holds(range, byte) {
        expect holds(first.range, byte) and holds(second.range, byte)
      }
    }
  }
}
