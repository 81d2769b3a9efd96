// A slow and obvious judge, for tests. It's written from SPEC.md and the format, and works on raw
// addresses, with none of the program's own code.
import ./image { Image }

pub fn field_count(image: Image, address: u64) -> Int {
  image.bytes.load_le16(Int(address - image.base) + 2)
}

pub fn data_size(image: Image, address: u64) -> Int {
  image.bytes.load_le32(Int(address - image.base) + 4)
}

pub fn object_size(image: Image, address: u64) -> Int {
  8 + 8 * field_count(image, address) + data_size(image, address).round_up(8)
}

pub fn references(image: Image, address: u64) -> List<u64> {
  start = Int(address - image.base) + 8
  List.filled_by(field_count(image, address), index => image.bytes.load_le64(start + 8 * index))
}

fn contents(image: Image, address: u64) -> [u8] {
  start = Int(address - image.base) + 8 + 8 * field_count(image, address)
  image.bytes[start..start + data_size(image, address)]
}

fn is_object(image: Image, address: u64) -> Bool {
  if address % 8 != 0 or address < image.base { return false }
  if address - image.base >= u64(image.bytes.size) { return false }
  at = Int(address - image.base)
  at + 8 <= image.bytes.size
    and image.bytes[at] == 0xB1
    and image.bytes[at + 1] == 0
    and at + object_size(image, address) <= image.bytes.size
}

pub fn passes(before: Image, after: Image) -> Bool {
  if before.roots.size != after.roots.size { return false }
  var pairs = List<(u64, u64)>()
  var waiting = List.filled_by(before.roots.size, i => (before.roots[i], after.roots[i]))
  while waiting.pop() is some((was, now)) {
    if (was, now) == (0, 0) or pairs.has((was, now)) { continue }
    if was == 0 or not is_object(after, now) { return false }
    if pairs.any(pair => pair.0 == was or pair.1 == now) { return false }
    if field_count(before, was) != field_count(after, now) { return false }
    if contents(before, was) != contents(after, now) { return false }
    pairs.push((was, now))
    for i, reference in references(before, was) {
      waiting.push((reference, references(after, now)[i]))
    }
  }

  owner_counts(after, pairs.map(pair => pair.1)).all(count => count == 1)
}

fn owner_counts(image: Image, objects: [u64]) -> List<Int> {
  var owners = List.filled(image.bytes.size, 0)
  for address in objects {
    for byte in 0..object_size(image, address) { owners[Int(address - image.base) + byte] += 1 }
  }

  for range in image.free + image.padding {
    for byte in range.start..range.start + range.size { owners[byte] += 1 }
  }

  owners
}

// Returns the address and the size of each stretch of padding that's longer than the limit.
pub fn long_padding(image: Image, limit: Int) -> List<(u64, Int)> {
  var found = List<(u64, Int)>(), size = 0
  for byte in 0..=image.bytes.size {
    if image.padding.any(range => range.start <= byte < range.start + range.size) {
      size += 1
    } else {
      if size > limit { found.push((image.base + u64(byte - size), size)) }
      size = 0
    }
  }

  found
}

pub fn is_exercise(image: Image) -> Bool {
  // The first byte that has no owner yet has to start an object.
  var objects = List<u64>()
  while owner_counts(image, objects).find(0) is some(at) {
    if not is_object(image, image.base + u64(at)) { return false }
    objects.push(image.base + u64(at))
  }

  held = image.roots + objects.flat_map(address => references(image, address))
  owner_counts(image, objects).all(count => count == 1)
    and held.all(address => address == 0 or objects.has(address))
}
