// Each test makes one kind of mistake in a correct collection, and says what has to be found.
import ./collector { Layout, overwritten }
import ./exercise { Exercise }
import ./generate { Shape }
import ./image { Image, Range }
import ./plain
import ./sketch { sketch }

type FewObjects = Int where 0 <= it <= 40

fn findings(before: Image, after: Image) -> List<Finding> {
  was = Heap(before)
  now = Heap(after)
  of_walk(was, now, Walk(was, now)).findings
}

// A real collector doesn't clear its free space, so what was there before still is.
fn collect_untidily(before: Image, layout: Layout, seed: u64) -> Image {
  var after = collector.collect(before, layout, seed)
  for at in bytes_in(after.free + after.padding) {
    if before.bytes.get(at) is some(byte) { after.bytes[at] = byte }
  }

  after
}

fn bytes_in(ranges: [Range]) -> Set<Int> {
  Set.of(ranges.flat_map(range => List.filled_by(range.size, index => range.start + index)))
}

fn extent(image: Image, address: u64) -> Range {
  Range { start: u32(address - image.base), size: u32(plain.object_size(image, address)) }
}

fn bytes_blamed(found: [Finding], fault: Fault) -> Set<Int> {
  bytes_in(found.filter_map(each => {
    if each.fault == fault and each.subject is :space(flaw) { flaw.range() } else { none }
  }))
}

// How far one end of a range is from where it should be.
table Slip       | bytes: Int {
  right          | 0
  byte_early     | -1
  byte_late      | 1
  word_early     | -8
  word_late      | 8
  two_words_late | 16
}

fn slipped(range: Range, at_start: Slip, at_end: Slip, heap_size: Int) -> Range {
  start = (range.start + at_start.bytes).clamp(0, heap_size)
  end = (range.end() + at_end.bytes).clamp(start, heap_size)
  Range { start: u32(start), size: u32(end - start) }
}

test "if only the ranges are wrong, only the bytes that they get wrong are blamed" (
  drawn: Exercise,
  shape: Shape,
  count: FewObjects,
  slips: List<(Slip, Slip)>,
) {
  if slips.is_empty() { return }
  for before in [drawn.image(), generate.heap(shape, count, drawn.seed)] {
    for layout in Layout.all {
      var after = collect_untidily(before, layout, drawn.seed)
      for index, edit range in after.free {
        (at_start, at_end) = slips[index % slips.size]
        range = slipped(range, at_start, at_end, after.bytes.size)
      }

      expect_only_ranges_blamed(before, after)
    }
  }
}

fn expect_only_ranges_blamed(before: Image, after: Image) {
  survivors = collector.breadth_first(after).map(address => extent(after, address))
  declared = bytes_in(after.free + after.padding)

  // Ranges that cover a whole object have freed it, which is another mistake.
  if survivors.any(object => declared.has_all(bytes_in([object]))) { return }

  live = bytes_in(survivors)
  unowned =
    bytes_in([Range { start: 0, size: u32(after.bytes.size) }]).difference(live.union(declared))
  found = findings(before, after)
  expect bytes_blamed(found, :live_overlap) == live.intersection(declared)
  expect unowned.has_all(bytes_blamed(found, :leak))

  // Leaked bytes may spell a whole object, and then they're taken for one.
  leaks = found.filter(each => each.fault is not :live_overlap | :double_free)
  expect leaks.all(each => each.fault is :leak | :garbage | :dead_cycle | :pinned | :spare_copy)
  expect leaks.is_empty() == unowned.is_empty()
}

test "if a sweep frees one live object, that's all that is found, whatever its twins" (
  drawn: Exercise,
  shape: Shape,
  count: FewObjects,
) {
  for before in [drawn.image(), generate.heap(shape, count, drawn.seed)] {
    was = Heap(before)
    correct = collect_untidily(before, :unmoved, 0)
    for address in collector.breadth_first(before) {
      after = Image { ..correct, free: correct.free + [extent(before, address)] }
      expect findings(before, after) is [Finding { fault: :freed, subject: :reference(slot, true) }]
        and was.address_in(slot) == address
    }
  }
}

test "if a copy updates no reference, no object is called lost, whatever its twins" (
  drawn: Exercise,
) {
  before = drawn.image()
  after = Image { ..collector.collect(before, :unmoved, 0), base: before.base ^ (1 << 40) }
  expect findings(before, after).all(each => each.fault is :stale)
}

test "if one object's data changes, that's all that is found, whatever it now looks like" (
  drawn: Exercise,
  layout: Layout,
) {
  before = drawn.image()
  was = Heap(before)
  correct = collector.collect(before, layout, drawn.seed)
  for position, address in collector.breadth_first(correct) {
    // A drawn exercise has objects with the first three of these.
    for contents in ["x", "y", "\0", "new"] {
      after = overwritten(correct, address, contents)
      if after == correct { continue }
      expect findings(before, after) is [Finding { subject: :contents(id), .. }]
        and was.address_of(id) == collector.breadth_first(before)[position]
    }
  }
}

test "behind a lost object, a damaged one is found if any survivor still leads to it" (
  count: FewObjects,
  holder: u8,
  damaged: u8,
) {
  // The lost object leads to all the others, and one of those leads to the damaged one too.
  size = count + 2
  (from, to) = (Int(holder) % size, Int(damaged) % size)
  if from == to { return }
  names = List.filled_by(size, number => "n{number}")
  others = names.map(name => if name == names[from] { "{name}>{names[to]}" } else { name })
  before = sketch(0x1000, "lost | lost>{names.join(",")} {others.join(" ")}")
  returned = sketch(0x2000, "0x1000 {names[to]} | {others.join(" ")}")
  after = Image { ..overwritten(returned, returned.roots[1], "?"), roots: [0x1000] }
  expect findings(before, after).map(each => each.fault).sorted_by(fault => Int(fault))
    == [:never_copied, :changed_data]
}

test "data is said to be forwarded just if it now has its object's new address" (
  count: FewObjects,
  layout: Layout,
  seed: u64,
  other: u64,
) {
  before = generate.heap(:decoys, count, seed)
  correct = collector.collect(before, layout, seed)
  old_addresses = collector.breadth_first(before)
  new_addresses = collector.breadth_first(correct)
  for holder in new_addresses {
    at = Int(holder - correct.base) + 8 + 8 * plain.field_count(correct, holder)
    word = correct.bytes.load_le64(at)
    forwarded = old_addresses.find(word).map(position => new_addresses[position])
    for value in [forwarded else word, 0, word ^ 1, holder, other] {
      if value == word { continue }
      var after = copy correct
      after.bytes.store_le64(at, value)
      expect findings(before, after).map(each => each.fault)
        == [if value == forwarded { Fault.relocated_data } else { :changed_data }]
    }
  }
}
