// Why counting bits gives an object's number.
part of start_index

spec fn bit(bits: u64, position: Int) -> Int {
  require 0 <= position < words_per_page

  Int((bits >> position) & 1)
}

spec fn has_bits_for(pages: [Page], offsets: [u32]) -> Bool {
  opaque
  every word in 0..pages.size * words_per_page {
    (bit(pages[word / words_per_page].starts, word % words_per_page) == 1)
      == any offset in offsets { offset == word * word_size }
  }
}

spec fn has_totals(pages: [Page]) -> Bool {
  opaque
  every number, page in pages { page.objects_before == total_before(pages, number) }
}

spec fn total_before(pages: [Page], number: Int) -> Int {
  if pages.get(number - 1) is some(page) {
    page.objects_before + page.starts.count_ones()
  } else {
    0
  }
}

spec fn ones_up_to(bits: u64, position: Int) -> Int {
  require 0 <= position < words_per_page

  (bits <<% (words_per_page - 1 - position)).count_ones()
}

// The number of objects that start at or below this word.
spec fn rank(pages: [Page], word: Int) -> Int {
  require word < pages.size * words_per_page

  if word < 0 { return 0 }
  page = pages[word / words_per_page]
  page.objects_before + ones_up_to(page.starts, word % words_per_page)
}

proof fn counting_a_bit(bits: u64, position: Int) {
  require 0 <= position < words_per_page
  claim ones_up_to(bits, position)
    == bit(bits, position) + if position == 0 { 0 } else { ones_up_to(bits, position - 1) } by bits
  claim ones_up_to(bits, 63) == bits.count_ones()
}

proof fn rank_grows(pages: [Page], word: Int) {
  require has_totals(pages), 0 <= word < pages.size * words_per_page
  claim rank(pages, word)
    == rank(pages, word - 1) + bit(pages[word / words_per_page].starts, word % words_per_page)

  counting_a_bit(pages[word / words_per_page].starts, word % words_per_page)
  if word > 0 { counting_a_bit(pages[(word - 1) / words_per_page].starts, 0) }
}

proof fn rank_splits(index: StartIndex, word: Int) {
  require -1 <= word < index.pages.size * words_per_page
  decreases word + 1
  claim splits(index.offsets, word * word_size, rank(index.pages, word))
  claim rank(index.pages, word) <= word + 1

  if word >= 0 {
    rank_splits(index, word - 1)
    rank_grows(index.pages, word)
    prove rank(index.pages, word)
      == rank(index.pages, word - 1)
        + Int(any offset in index.offsets { offset == word * word_size })
  }
}
