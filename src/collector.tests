// A correct collector for tests, and ways to damage what it returns.
import random
import ./image { Image, Range }
import ./plain { object_size, references }

pub type Layout = scattered | unmoved | sliding | breadth_first | depth_first

pub fn breadth_first(image: Image) -> List<u64> {
  var found = List<u64>(), waiting = copy image.roots
  while not waiting.is_empty() {
    address = waiting.remove(0)
    if address == 0 or found.has(address) { continue }
    found.push(address)
    waiting.extend(references(image, address))
  }

  found
}

fn depth_first(image: Image, address: u64, edit found: List<u64>) {
  if address == 0 or found.has(address) { return }
  found.push(address)
  for next in references(image, address) { depth_first(image, next, edit found) }
}

// Returns the live objects' old addresses, in their new order.
pub fn survivors(before: Image, layout: Layout, seed: u64) -> List<u64> {
  var live = breadth_first(before), rng = random.new(seed)
  match layout {
    :scattered => rng.shuffle(edit live)
    :unmoved | :sliding => live.sort()
    :breadth_first => {}
    :depth_first => {
      live.clear()
      for root in before.roots { depth_first(before, root, edit live) }
    }
  }

  live
}

// The unmoved and sliding layouts reuse the old heap's addresses, and the others copy to new ones.
pub fn collect(before: Image, layout: Layout, seed: u64) -> Image {
  is_in_place = layout is :unmoved | :sliding
  var after = Image { base: if is_in_place { before.base } else { before.base ^ (1 << 40) } }
  var moved = Map<u64, u64>(), rng = random.new(seed)
  moved[0] = 0
  live = survivors(before, layout, seed)
  for address in live {
    start = Int(address - before.base)
    if layout is :unmoved { add_space(edit after, start - after.bytes.size, true) }
    if layout is :scattered {
      odd = rng.below(8)
      add_space(edit after, odd, rng.below(2) == 0)
      add_space(edit after, (8 - odd) % 8, rng.below(2) == 0)
    }

    moved[address] = after.base + u64(after.bytes.size)
    after.bytes.extend(before.bytes[start..start + object_size(before, address)])
  }

  add_space(edit after, max(before.bytes.size - after.bytes.size, 0), true)
  forwarded(before, after, live, moved)
}

// This collector's only mistake is where it puts objects. It doesn't round their sizes up, and the
// heap ends with the last one. The first few start as far into a word as their skews say. So do the
// rest, with `other_skew`, or if that's none, each starts where the one before it ends.
pub fn collect_unaligned(
  before: Image,
  layout: Layout,
  seed: u64,
  skews: [u8],
  other_skew: u8?,
) -> Image {
  is_in_place = layout is :unmoved | :sliding
  var after = Image { base: if is_in_place { before.base } else { before.base ^ (1 << 40) } }
  var moved = Map<u64, u64>()
  moved[0] = 0
  live = survivors(before, layout, seed)
  for position, address in live {
    if (skews.get(position) else other_skew) is some(skew) {
      add_space(edit after, (skew - after.bytes.size).floor_mod(8), skew % 2 == 0)
    }

    moved[address] = after.base + u64(after.bytes.size)
    size = 8 + 8 * plain.field_count(before, address) + plain.data_size(before, address)
    after.bytes.extend(before.bytes[Int(address - before.base)..][..size])
  }

  forwarded(before, after, live, moved)
}

fn forwarded(before: Image, take after: Image, live: [u64], moved: Map<u64, u64>) -> Image {
  after.roots = before.roots.map(root => moved[root])
  for address in live {
    for index, reference in references(before, address) {
      after.bytes.store_le64(Int(moved[address] - after.base) + 8 + 8 * index, moved[reference])
    }
  }

  after
}

fn add_space(edit image: Image, size: Int, is_free: Bool) {
  range = Range { start: u32(image.bytes.size), size: u32(size) }
  if is_free { image.free.push(range) } else { image.padding.push(range) }
  image.bytes.grow_by(size, 0)
}

// Declares the same bytes as padding, in other ranges and another order. Some ranges are empty.
pub fn recut(image: Image, seed: u64) -> Image {
  var padding = List<Range>(), rng = random.new(seed)
  for range in image.padding {
    var at = Int(range.start)
    while at < range.end() {
      size = rng.below(range.end() - at + 1)
      padding.push(Range { start: u32(at), size: u32(size) })
      at += size
    }

    padding.push(Range { start: u32(rng.below(image.bytes.size + 1)), size: 0 })
  }

  rng.shuffle(edit padding)
  Image { ..image, padding }
}

// Returns the image with one object's data set to `contents`, repeated or cut to fit.
pub fn overwritten(take image: Image, address: u64, contents: [u8]) -> Image {
  start = Int(address - image.base) + 8 + 8 * plain.field_count(image, address)
  for index in 0..plain.data_size(image, address) {
    image.bytes[start + index] = contents[index % contents.size]
  }

  image
}

// Each number picks one of the possible places or values. Some damage turns out to be harmless.
pub type Damage =
  | set_byte(at: u16, value: u8)
  | clear_reference(slot: u16)
  | redirect(slot: u16, object: u16)
  | restore_old_address(slot: u16, object: u16)
  | redirect_to_copy(slot: u16)
  | swap_references(first: u16, second: u16)
  | add_copy(object: u16)
  | free_object(object: u16)
  | add_range(start: u16, size: u8)
  | drop_range(range: u16)
  | swap_free_and_padding
  | drop_root

pub fn damaged(before: Image, correct: Image, damages: [Damage]) -> Image {
  var after = correct
  objects = breadth_first(correct)
  old_addresses = breadth_first(before)

  // A slot is an offset in the heap, or -1 for the first root, -2 for the second, and so on.
  var slots = List.filled_by(correct.roots.size, index => -1 - index)
  for address in objects {
    start = Int(address - correct.base) + 8
    slots.extend(List.filled_by(plain.field_count(correct, address), index => start + 8 * index))
  }

  var dropped_roots = 0
  for damage in damages {
    is_possible = match damage {
      :set_byte(_, _) | :add_range(_, _) => not after.bytes.is_empty()
      :drop_range(_) | :swap_free_and_padding | :drop_root => true
      :restore_old_address(_, _) => not objects.is_empty() and not old_addresses.is_empty()
      else => not objects.is_empty()
    }

    if not is_possible { continue }
    match damage {
      :set_byte(at, value) => after.bytes[Int(at) % after.bytes.size] = value
      :clear_reference(slot) => store(edit after, pick(slots, slot), 0)
      :redirect(slot, object) => store(edit after, pick(slots, slot), pick(objects, object))
      :restore_old_address(slot, object) =>
        store(edit after, pick(slots, slot), pick(old_addresses, object))
      :redirect_to_copy(slot) => {
        target = load(correct, pick(slots, slot))
        if target != 0 {
          twin = append_copy(edit after, correct, target)
          store(edit after, pick(slots, slot), twin)
        }
      }
      :swap_references(first, second) => {
        store(edit after, pick(slots, first), load(correct, pick(slots, second)))
        store(edit after, pick(slots, second), load(correct, pick(slots, first)))
      }
      :add_copy(object) => _ = append_copy(edit after, correct, pick(objects, object))
      :free_object(object) => {
        address = pick(objects, object)
        size = object_size(correct, address)
        after.free.push(Range { start: u32(address - correct.base), size: u32(size) })
      }
      :add_range(at, size) => {
        start = Int(at) % after.bytes.size
        after.free.push(Range { start: u32(start), size: u32(min(size, after.bytes.size - start)) })
      }
      :drop_range(range) => if not after.free.is_empty() {
        after.free.remove(Int(range) % after.free.size)
      }
      :swap_free_and_padding => swap(edit after.free, edit after.padding)
      :drop_root => dropped_roots += 1
    }
  }

  after.roots.truncate(max(after.roots.size - dropped_roots, 0))
  after
}

fn pick<T: Copy>(items: [T], choice: u16) -> T { items[Int(choice) % items.size] }

fn load(image: Image, slot: Int) -> u64 {
  if slot < 0 { image.roots[-1 - slot] } else { image.bytes.load_le64(slot) }
}

fn store(edit image: Image, slot: Int, address: u64) {
  if slot < 0 { image.roots[-1 - slot] = address } else { image.bytes.store_le64(slot, address) }
}

fn append_copy(edit after: Image, source: Image, address: u64) -> u64 {
  twin = after.base + u64(after.bytes.size)
  after.bytes.extend(source.bytes[Int(address - source.base)..][..object_size(source, address)])
  twin
}
