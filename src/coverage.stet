// Checks that each byte of a heap belongs to exactly one block.
import ./image { Range }

pub type Owner = object | free | padding

pub data Block { range: Range, owner: Owner }

// Each case has the bytes that are wrong.
pub type Flaw = gap(Range) | overlap(Range, first: Block, second: Block)

pub fn Flaw.range(self) -> Range {
  match self {
    :gap(range) | :overlap(range, _, _) => range
  }
}

pub spec fn owner_count(blocks: [Block], byte: Int) -> Int {
  blocks.count(block => block.range.start <= byte < block.range.start + block.range.size)
}

// Returns the bytes that have no owner or several, in address order.
pub fn audit(blocks: [Block], heap_size: u32) -> List<Flaw> {
  require every block in blocks { block.range.size > 0 and block.range.end() <= heap_size }
  require every i in 1..blocks.size { blocks[i - 1].range.start <= blocks[i].range.start }
  claim never panics
  claim result.is_empty() == every byte in 0..Int(heap_size) { owner_count(blocks, byte) == 1 }

  var flaws = List<Flaw>()
  var covered: u32 = 0   // Where the blocks so far end.
  var furthest = 0       // Which of them ends there.
  spec var bad_byte = 0  // For the proof, the first byte of the first flaw.
  for index, block in blocks {
    invariant covered <= heap_size
    invariant if flaws.is_empty() {
      every byte: Int {
        owner_count(blocks[..index], byte) == Int(0 <= byte < covered)
      }
    } else {
      0 <= bad_byte < heap_size and owner_count(blocks, bad_byte) != 1
    }

    start = block.range.start
    end = start + block.range.size
    if flaws.is_empty() {
      spec bad_byte = Int(min(start, covered))
    }

    if start > covered {
      prove every later in blocks[index..] { later.range.start >= start }
      flaws.push(:gap(Range { start: covered, size: start - covered }))
    } else if start < covered {
      shared = Range { start, size: min(end, covered) - start }
      flaws.push(:overlap(shared, blocks[furthest], block))
    }

    if end > covered { (covered, furthest) = (end, index) }
  }

  if covered < heap_size {
    flaws.push(:gap(Range { start: covered, size: heap_size - covered }))
  }

  flaws
}
