// Finds an object's number from its offset in constant time. It has a bit for each word of the
// heap, set where an object starts, so it's small enough to stay in the cache.
import ./image { Offset, word_size }

part proofs/start_index

const words_per_page = 64

type Page { starts: u64 = 0, objects_before: u32 = 0 }

pub type StartIndex {
  pages: List<Page>,
  pub readonly offsets: ProofOnly<List<u32>>,
  pub readonly heap_size: ProofOnly<Offset>,
}
  claim @pages.size == @heap_size / word_size / words_per_page + 1
  claim are_starts(@offsets, @heap_size) and has_bits_for(@pages, @offsets) and has_totals(@pages)

pub spec fn are_starts(offsets: [u32], heap_size: Int) -> Bool {
  (every offset in offsets { offset % word_size == 0 and offset < heap_size })
    and every j in 0..offsets.size {
      every i in 0..j { offsets[i] < offsets[j] }
    }
}

pub fn StartIndex.new(offsets: [u32], heap_size: Offset) -> StartIndex {
  proved require are_starts(offsets, heap_size)
  claim never panics
  claim result.offsets == offsets and result.heap_size == heap_size

  var pages = List.filled(heap_size / word_size / words_per_page + 1, Page {})
  for done, offset in offsets {
    invariant has_bits_for(pages, offsets[..done])

    word = Int(offset) / word_size
    pages[word / words_per_page].starts |= u64(1) << (word % words_per_page)
  }

  var total: u32 = 0
  for done, edit page in pages {
    invariant total == total_before(pages, done) and total <= done * words_per_page
    invariant every number in 0..done {
      pages[number].objects_before == total_before(pages, number)
    }

    page.objects_before = total
    total += u32(page.starts.count_ones())
  }

  StartIndex { pages, offsets: proof_only(offsets), heap_size: proof_only(heap_size) }
}

// Returns the number of the object that starts at the offset.
pub fn StartIndex.find(self, offset: Offset) -> u32? {
  proved require offset < @heap_size
  claim if result is some(number) {
    number < @offsets.size and @offsets[number] == offset
  } else {
    every start in @offsets { start != offset }
  }

  word = offset / word_size
  starts = @pages[word / words_per_page].starts
  is_start = offset % word_size == 0 and (starts >> (word % words_per_page)) & 1 == 1
  if is_start { @last_up_to(offset) } else { none }
}

// Returns the number of the last object that starts at or below the offset.
pub fn StartIndex.last_up_to(self, offset: Offset) -> u32? {
  proved require offset < @heap_size
  claim splits(@offsets, offset, if result is some(number) { number + 1 } else { 0 })

  word = offset / word_size
  prove splits(@offsets, offset, rank(@pages, word)) by { rank_splits(self, word) }

  page = @pages[word / words_per_page]
  so_far = page.starts <<% (words_per_page - 1 - word % words_per_page)
  u32.of(Int(page.objects_before) + so_far.count_ones() - 1)
}

// Whether just the first `count` offsets are at or below the limit.
pub spec fn splits(offsets: [u32], limit: Int, count: Int) -> Bool {
  0 <= count <= offsets.size and every i, offset in offsets { (offset <= limit) == (i < count) }
}

test "agrees with a search of the list" (words: List<u8>) {
  offsets = Set.of(words).keys().map(word => u32(word) * word_size).sorted()
  index = StartIndex(offsets, 2048)
  for offset in 0..2048 by 4 {
    expect index.find(offset) == offsets.find(u32(offset)).map(at => u32(at))
    expect index.last_up_to(offset)
      == offsets.find_last_where(at => at <= offset).map(at => u32(at))
  }
}
