// Joins ranges that touch or overlap into stretches, which have other bytes between them.
import ./image { Range, are_inside, max_heap_size }

pub spec fn covers(ranges: [Range], byte: Int) -> Bool {
  any range in ranges { range.start <= byte < range.start + range.size }
}

pub spec fn are_apart(ranges: [Range]) -> Bool {
  every j in 0..ranges.size {
    every i in 0..j { ranges[i].end() < ranges[j].start }
  }
}

// Returns them in address order.
pub fn of(take ranges: List<Range>) -> List<Range> {
  proved require are_inside(ranges, max_heap_size)
  claim every byte: Int { covers(result, byte) == covers(old ranges, byte) }
  claim are_apart(result) and every stretch in result { stretch.size > 0 }

  ranges.sort_by_int(range => range.start)
  var stretches = List<Range>()
  for done, range in ranges {
    invariant every byte: Int { covers(stretches, byte) == covers(ranges[..done], byte) }
    invariant every stretch in stretches {
      stretch.size > 0 and every later in ranges[done..] { stretch.start <= later.start }
    }

    if edit stretches.last() is some(last) and range.start <= last.end() {
      last.size = u32(max(last.end(), range.end()) - last.start)
    } else if range.size > 0 {
      stretches.push(range)
    }
  }

  stretches
}

// Bytes in a row can't be shared among stretches, since the byte after each is in none.
pub proof fn one_holds(stretches: [Range], run: Range) {
  require are_apart(stretches), run.size > 0
  require every byte in Int(run.start)..run.end() { covers(stretches, byte) }
  claim any stretch in stretches { stretch.size >= run.size }

  prove every stretch in stretches { not covers(stretches, stretch.end()) }
}

test "ranges are joined in any order, and empty ones join nothing" {
  ranges = [(9, 1), (4, 2), (7, 0), (0, 4), (1, 1), (8, 0), (5, 2)]
  joined = of(ranges.map(((start, size)) => Range { start: u32(start), size: u32(size) }))
  expect joined == [Range { start: 0, size: 7 }, Range { start: 9, size: 1 }]
}
