import codec
import sha256 { Sha256 }
import ./heap { Heap, Id, Target }

fn live_objects(found: Heap) -> Set<Id> {
  var live = Set<Id>(), waiting = copy found.roots
  while waiting.pop() is some(target) {
    if target is :object(id) and live.add(id) { waiting.extend(found.fields_of(id)) }
  }

  live
}

test "every heap is valid, and has the objects that were asked for" (
  shape: Shape,
  count: u8,
  seed: u64,
) {
  found = Heap(heap(shape, count, seed))
  expect found.flaws.is_empty() and found.objects.size == count
  expect not found.roots.has(:stray)
  for id, object in found.objects {
    expect object.header.mark == 0 and not found.fields_of(Id(id)).has(:stray)
  }

  expect live_objects(found).size == match shape {
    :dead => 0
    :full => count
    else => count - count / 3
  }
}

test "the seed decides the heap" {
  shape = each(Shape.all)
  expect heap(shape, 30, 7) == heap(shape, 30, 7)
  expect heap(shape, 30, 7) != heap(shape, 30, 8)
}

// Teachers keep a heap by its options, so the same ones have to give it in every release.
test "the heaps are the ones that earlier releases wrote" {
  var files = Sha256()
  for shape in Shape.all {
    for count in [0, 3, 1000] {
      files.add(image.encode(heap(shape, count, 2)) else panic("the image is small"))
    }
  }

  expect codec.hex(files.digest())
    == "2e172a1cf74f9fbaf3277b2fbb993f7977789de9e579d821a6c41a58624661b9"
}

test "the shapes are as awkward as they say" {
  full = heap(:full, 50, 1)
  expect full.free.is_empty() and full.padding.is_empty()

  mixed = Heap(heap(:mixed, 100, 1))
  expect mixed.roots.has(:null) and Set.of(mixed.image.roots).size < mixed.roots.size
  expect not mixed.image.free.is_empty() and not mixed.image.padding.is_empty()
  expect mixed.objects.any(object => object.header.size() == 8)
  expect mixed.objects.any(object => object.header.data_size % 8 != 0)

  twins = Heap(heap(:twins, 100, 1))
  expect Set.of(twins.objects.map(object => object.fingerprint)).size <= 6

  expect children(0, u16.max_value(), 100_000).size == 65_535
  expect children(1, u16.max_value(), 100_000).first() == 65_536
}
