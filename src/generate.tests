import codec
import sha256 { Sha256 }
import ./heap { Heap, Id, Target }
import ./plain

fn live_objects(found: Heap) -> Set<Id> {
  var live = Set<Id>(), waiting = copy found.roots
  while waiting.pop() is some(target) {
    if target is :object(id) and live.add(id) { waiting.extend(found.fields_of(id)) }
  }

  live
}

test "every heap is valid, and has the objects that were asked for" (
  shape: Shape,
  count: u8,
  seed: u64,
) {
  found = Heap(heap(shape, count, seed))
  expect found.flaws.is_empty() and found.objects.size == count
  expect not found.roots.has(:stray)
  for id, object in found.objects {
    expect object.header.mark == 0 and not found.fields_of(Id(id)).has(:stray)
  }

  expect live_objects(found).size == match shape {
    :dead => 0
    :full => count
    else => count - count / 3
  }
}

test "the seed decides the heap" {
  shape = each(Shape.all)
  expect heap(shape, 30, 7) == heap(shape, 30, 7)
  expect heap(shape, 30, 7) != heap(shape, 30, 8)
}

// Teachers keep a heap by its options, so the same ones have to give it in every release.
test "the heaps are the ones that earlier releases wrote" {
  var files = Sha256()
  for shape in Shape.all {
    for count in [0, 3, 1000] {
      files.add(image.encode(heap(shape, count, 2)) else panic("the image is small"))
    }
  }

  expect codec.hex(files.digest())
    == "2e172a1cf74f9fbaf3277b2fbb993f7977789de9e579d821a6c41a58624661b9"
}

// Moves a finished heap, without the generator's help. Any word of data that's an object's address
// is taken for a decoy.
fn moved(original: Image, base: u64) -> Image {
  objects = Heap(original).objects.map(object => original.base + object.offset)
  new_address = Map.of(objects, address => (address, base + (address - original.base)))
  var result = Image { ..original, base }
  result.roots = original.roots.map(root => if root == 0 { 0 } else { new_address[root] })
  for address in objects {
    words = plain.field_count(original, address) + plain.data_size(original, address) / 8
    for word in 1..=words {
      at = Int(address - original.base) + 8 * word
      if new_address.get(original.bytes.load_le64(at)) is some(target) {
        result.bytes.store_le64(at, target)
      }
    }
  }

  result
}

test "a base changes nothing but the addresses, or is refused as too high" (
  shape: Shape,
  count: u8,
  seed: u64,
  drawn: Base,
) {
  // Most drawn addresses are small, so each is also counted down from the top.
  base = each(drawn, Base { address: 0 -% drawn.address })
  original = heap(shape, count, seed)
  if i128(base.address) + original.bytes.size < i128(1) << 64 {
    expect heap(shape, count, seed, base) == moved(original, base.address)
  } else {
    expect heap(shape, count, seed, base) fails NoRoom { .. }
  }
}

test "a heap is a valid exercise at every base up to the highest that has room" {
  (shape, count) = (each(Shape.all), each(0, 1, 30))
  original = heap(shape, count, 1)
  highest = 0xFFFF_FFFF_FFFF_FFF8 - u64(original.bytes.size)
  for address in [8, 0xFFFF_FFF8, 0x1_0000_0008, 0x7FFF_FFFF_FFFF_FFF8, highest] {
    made = heap(shape, count, 1, Base { address })
    expect made == moved(original, address) and plain.is_exercise(made)
    expect image.decode(image.encode(made) else panic("the image is small")) == made
  }

  if count > 0 {
    expect heap(shape, count, 1, Base { address: highest + 8 }) fails NoRoom { .. }
  }
}

test "the shapes are as awkward as they say" {
  full = heap(:full, 50, 1)
  expect full.free.is_empty() and full.padding.is_empty()

  mixed = Heap(heap(:mixed, 100, 1))
  expect mixed.roots.has(:null) and Set.of(mixed.image.roots).size < mixed.roots.size
  expect not mixed.image.free.is_empty() and not mixed.image.padding.is_empty()
  expect mixed.objects.any(object => object.header.size() == 8)
  expect mixed.objects.any(object => object.header.data_size % 8 != 0)

  twins = Heap(heap(:twins, 100, 1))
  expect Set.of(twins.objects.map(object => object.fingerprint)).size <= 6

  expect children(0, u16.max_value(), 100_000).size == 65_535
  expect children(1, u16.max_value(), 100_000).first() == 65_536
}
