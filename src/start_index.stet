// Finds an object's number from its offset in constant time. It has a bit for each word of the
// heap, set where an object starts, so it's small enough to stay in the cache.
import ./image { Offset, word_size }

const words_per_page = 64

type Page { starts: u64 = 0, objects_before: u32 = 0 }

pub type StartIndex { pages: List<Page> }

// The offsets have to be distinct multiples of the word size, below heap_size.
pub fn StartIndex.new(offsets: [u32], heap_size: Offset) -> StartIndex {
  var pages = List.filled(heap_size / word_size / words_per_page + 1, Page {})
  for offset in offsets {
    word = Int(offset) / word_size
    pages[word / words_per_page].starts |= u64(1) << (word % words_per_page)
  }

  var total: u32 = 0
  for edit page in pages {
    page.objects_before = total
    total += u32(page.starts.count_ones())
  }

  StartIndex { pages }
}

pub fn StartIndex.has(self, offset: Offset) -> Bool {
  word = offset / word_size
  starts = @pages[word / words_per_page].starts
  offset % word_size == 0 and (starts >> (word % words_per_page)) & 1 == 1
}

// Returns the number of the last object that starts at or below the offset.
pub fn StartIndex.last_up_to(self, offset: Offset) -> u32? {
  word = offset / word_size
  page = @pages[word / words_per_page]
  so_far = page.starts <<% (words_per_page - 1 - word % words_per_page)
  u32.of(Int(page.objects_before) + so_far.count_ones() - 1)
}

test "agrees with a search of the list" (words: List<u8>) {
  offsets = Set.of(words).keys().map(word => u32(word) * word_size).sorted()
  index = StartIndex(offsets, 2048)
  for offset in 0..2048 by 4 {
    expect index.has(offset) == offsets.has(u32(offset))
    expect index.last_up_to(offset)
      == offsets.find_last_where(at => at <= offset).map(at => u32(at))
  }
}
