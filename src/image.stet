// The file that holds a heap. Every number is little-endian.
//
//   8 bytes   "HEAPIMG1"
//   u64       the address of the heap's first byte
//   4 x u32   the heap's size in bytes, and the counts of roots, free ranges and padding ranges
//   u64 each  the roots
//   2 x u32   for each free range, and then each padding range, its offset in the heap and its size
//   the rest  the heap's bytes
//
// This module only checks that the parts fit. What's in the heap is src/heap.stet's job.

// The file comes from a program with bugs in it, so nothing in it may crash the reader.
must not panic

pub const word_size = 8
pub const null: u64 = 0
pub const max_heap_size = (1 << 32) - 1

pub const preamble_size = 32

const magic = "HEAPIMG1"

// A position in a heap, or a size, in bytes.
pub type Offset = Int where 0 <= it <= max_heap_size

pub data Range { start: u32, size: u32 }

pub data Image {
  base: u64,
  roots: List<u64> = [],
  free: List<Range> = [],
  padding: List<Range> = [],
  bytes: List<u8> = [],
}

pub type Malformed =
  | not_an_image
  | wrong_size(declared: Int, found: Int)
  | too_long(declared: Int)  // It's a stream, which wasn't read to its end.
  | bad_base(u64)
  | range_outside(Range)

Malformed is Shown {
  fn text(self) -> Text {
    match self {
      :not_an_image => "it doesn't begin with a {magic} preamble"
      :wrong_size(declared, found) => "its counts add up to {declared} bytes, but it has {found}"
      :too_long(declared) => "its counts add up to {declared} bytes, but it has more"
      :bad_base(base) =>
        "its base, {hex(base)}, must be a nonzero multiple of 8 with room for the heap above it"
      :range_outside(range) =>
        "the range of {range.size} bytes at offset {range.start} runs past the end of the heap"
    }
  }
}

pub fn hex(address: u64) -> Text { "0x{address.hex(1)}" }

pub fn Range.end(self) -> Int { Int(@start) + Int(@size) }

pub spec fn is_well_formed(image: Image) -> Bool {
  max(image.bytes.size, image.roots.size) < 1 << 32
    and max(image.free.size, image.padding.size) < 1 << 32
    and image.base != 0
    and image.base % 8 == 0
    and image.base + image.bytes.size < 1 << 64
    and are_inside(image.free, image.bytes.size)
    and are_inside(image.padding, image.bytes.size)
}

pub spec fn are_inside(ranges: [Range], heap_size: Int) -> Bool {
  every range in ranges { range.start + range.size <= heap_size }
}

// Whether the file holds this image, in the format above.
pub spec fn holds(file: [u8], image: Image) -> Bool {
  free_at = 32 + 8 * image.roots.size
  padding_at = free_at + 8 * image.free.size
  heap_at = padding_at + 8 * image.padding.size
  file.size == heap_at + image.bytes.size
    and file.starts_with("HEAPIMG1")
    and file.load_le64(8) == image.base
    and file.load_le32(16) == image.bytes.size
    and file.load_le32(20) == image.roots.size
    and file.load_le32(24) == image.free.size
    and file.load_le32(28) == image.padding.size
    and (every i, root in image.roots { file[32..free_at].load_le64(8 * i) == root })
    and holds_ranges(file[free_at..padding_at], image.free)
    and holds_ranges(file[padding_at..heap_at], image.padding)
    and file[heap_at..] == image.bytes
}

spec fn holds_ranges(table: [u8], ranges: [Range]) -> Bool {
  table.size == 8 * ranges.size and every i, range in ranges {
    range.start == table.load_le32(8 * i) and range.size == table.load_le32(8 * i + 4)
  }
}

// Returns the size that a file has to have, if it starts with these bytes.
pub fn declared_size(start: [u8]) -> Size fails Malformed {
  claim every file: List<u8> {
    every image: Image {
      if holds(file, image) and start.size >= preamble_size and file.starts_with(start) {
        succeeds and result == file.size
      }
    }
  }

  if start.size < preamble_size or not start.starts_with(magic) { fail :not_an_image }
  entries = Int(start.load_le32(20)) + start.load_le32(24) + start.load_le32(28)
  preamble_size + word_size * entries + start.load_le32(16)
}

// Takes the file, so that its buffer can become the heap without a second copy in memory.
pub fn decode(take file: List<u8>) -> Image fails Malformed {
  claim terminates
  claim if succeeds { holds(old file, result) and is_well_formed(result) }
  claim every image: Image {
    if holds(old file, image) and is_well_formed(image) { succeeds and result == image }
  }

  size = declared_size(file)
  if file.size != size { fail :wrong_size(size, file.size) }
  base = file.load_le64(8)
  heap_size = file.load_le32(16)
  free_at = preamble_size + word_size * Int(file.load_le32(20))
  padding_at = free_at + word_size * Int(file.load_le32(24))
  heap_at = padding_at + word_size * Int(file.load_le32(28))
  if base == null or base % word_size != 0 or base > u64.max_value() - heap_size {
    fail :bad_base(base)
  }

  roots = file[preamble_size..free_at].load_le64s(root => root)
  free = decode_ranges(file[free_at..padding_at], heap_size)
  padding = decode_ranges(file[padding_at..heap_at], heap_size)
  file.remove_range(0, heap_at)
  Image { base, roots, free, padding, bytes: file }
}

fn decode_ranges(table: [u8], heap_size: Offset) -> List<Range> fails Malformed {
  proved require table.size % word_size == 0
  claim if succeeds {
    holds_ranges(table, result) and are_inside(result, heap_size)
  }

  claim every held: List<Range> {
    if holds_ranges(table, held) and are_inside(held, heap_size) { succeeds }
  }

  var ranges = List<Range>()
  for index in 0..table.size / word_size {
    at = index * word_size
    range = Range { start: table.load_le32(at), size: table.load_le32(at + 4) }
    if range.end() > heap_size { fail :range_outside(range) }
    ranges.push(range)
  }

  ranges
}

// Returns none if the heap's size or one of the counts is too large for the format.
pub fn encode(image: Image) -> List<u8>? {
  claim if result is some(file) { holds(file, image) } else { not is_well_formed(image) }

  var file = copy magic.bytes
  file.put_le64(image.base)
  file.put_le32(try u32.of(image.bytes.size))
  file.put_le32(try u32.of(image.roots.size))
  file.put_le32(try u32.of(image.free.size))
  file.put_le32(try u32.of(image.padding.size))
  file.append(encode_roots(image.roots))
  file.append(encode_ranges(image.free))
  file.append(encode_ranges(image.padding))
  file.extend(image.bytes)
  file
}

fn encode_roots(roots: [u64]) -> List<u8> {
  claim result.size == 8 * roots.size and every i, root in roots { result.load_le64(8 * i) == root }

  var table = List<u8>()
  for root in roots { table.put_le64(root) }

  table
}

fn encode_ranges(ranges: [Range]) -> List<u8> {
  claim holds_ranges(result, ranges)

  var table = List<u8>()
  for range in ranges {
    table.put_le32(range.start)
    table.put_le32(range.size)
  }

  table
}
