// Why the scan reads what src/layout.stet says is there.
part of heap

pub proof fn copies_share_a_fingerprint(before: Heap, after: Heap, original: Id, survivor: Id) {
  require original < before.objects.size, survivor < after.objects.size
  claim if before.data_of(original) == after.data_of(survivor)
      and before.fields_of(original).size == after.fields_of(survivor).size {
    before.objects[original].fingerprint == after.objects[survivor].fingerprint
  }
}

// The declared ranges only decide where the objects are.
pub proof fn same_graph(one: Heap, other: Heap) {
  require one.image.base == other.image.base, one.image.roots == other.image.roots
  require one.image.bytes == other.image.bytes, offsets_of(one.objects) == offsets_of(other.objects)
  claim one.roots == other.roots
  claim every id: Id {
    if id < one.objects.size {
      one.objects[id].offset == other.objects[id].offset
        and one.objects[id].header == other.objects[id].header
        and one.data_of(id) == other.data_of(id)
        and one.fields_of(id) == other.fields_of(id)
    }
  }
}

// Whether these are objects that don't overlap, in address order.
spec fn are_objects_in(image: Image, offsets: [u32]) -> Bool {
  (every at in offsets { layout.is_object(image, at) }) and every j in 0..offsets.size {
    every i in 0..j { layout.end(image, offsets[i]) <= offsets[j] }
  }
}

// Whether the blocks are the image's free and padding ranges, in address order.
spec fn are_declared_in(image: Image, blocks: [Block]) -> Bool {
  blocks.size <= image.free.size + image.padding.size
    and are_ready_to_audit(blocks, image.bytes.size)
    and every byte: Int {
      coverage.owner_count(blocks, byte) == layout.declared_over(image, byte)
    }
}

// Whether each header below the limit was either read, or is inside an object or a declared range.
spec fn skips_no_object(image: Image, offsets: [u32], limit: Int) -> Bool {
  every at in 0..limit {
    if layout.is_object(image, at) {
      layout.objects_over(image, offsets, at) + layout.declared_over(image, at) > 0
    }
  }
}

spec fn is_scan(image: Image, offsets: [u32]) -> Bool {
  skips_no_object(image, offsets, image.bytes.size)
    and (every at in offsets {
      layout.is_object(image, at) and layout.declared_over(image, at) == 0
    })
    and every byte: Int { layout.objects_over(image, offsets, byte) <= 1 }
}

proof fn finds_every_tiling(image: Image, offsets: [u32]) {
  require are_objects_in(image, offsets), skips_no_object(image, offsets, image.bytes.size)
  require every at in offsets { layout.declared_over(image, at) == 0 }
  claim is_only_tiling(image, offsets)

  prove every others: List<u32> {
    if layout.is_tiled_by(image, others) {
      layout.is_tiled_by(image, offsets) and every at: u32 { others.has(at) == offsets.has(at) }
    }
  } by {
    agree_below(image, offsets, others, 1 << 32)
    prove every byte in 0..image.bytes.size {
      layout.objects_over(image, offsets, byte) == layout.objects_over(image, others, byte)
    } by {
      cover_as_much(image, offsets, others, byte)
      cover_as_much(image, others, offsets, byte)
    }
  }
}

proof fn cover_as_much(image: Image, these: [u32], those: [u32], byte: Int) {
  require every at in these { those.has(at) }
  claim if layout.objects_over(image, these, byte) > 0 {
    layout.objects_over(image, those, byte) > 0
  }
}

// At the first offset where they differed, one of them would leave a gap or have an overlap.
proof fn agree_below(image: Image, found: [u32], others: [u32], limit: Int) {
  require is_scan(image, found), layout.is_tiled_by(image, others), limit <= 1 << 32
  claim every at: u32 {
    if at < limit { others.has(at) == found.has(at) }
  }

  if limit > 0 {
    last = u32(limit - 1)
    agree_below(image, found, others, limit - 1)
    if found.has(last) { same_start(image, found, others, last) }
    if others.has(last) { same_start(image, others, found, last) }
  }
}

proof fn same_start(image: Image, these: [u32], those: [u32], start: u32) {
  require these.has(start), layout.objects_over(image, these, start) <= 1
  require every at in those {
    if at < start { these.has(at) }
  }

  claim layout.objects_over(image, these, start) == 1
  claim if layout.objects_over(image, those, start) > 0 { those.has(start) }
}

spec fn are_ready_to_audit(blocks: [Block], heap_size: Int) -> Bool {
  (every block in blocks { block.range.size > 0 and block.range.end() <= heap_size })
    and every j in 0..blocks.size {
      every i in 0..j { blocks[i].range.start <= blocks[j].range.start }
    }
}

spec fn are_fields_of(image: Image, objects: [Object], fields: [Target]) -> Bool {
  opaque
  every object in objects {
    has_fields(image, offsets_of(objects), fields, object, object.header.field_count)
  }
}

// Whether the object's first `count` references are in their place among all the fields.
spec fn has_fields(
  image: Image,
  offsets: [u32],
  fields: [Target],
  object: Object,
  count: Int,
) -> Bool {
  object.first_field + count <= fields.size and every i in 0..count {
    leads_to(
      image,
      offsets,
      layout.reference(image, object.offset, i),
      fields[object.first_field + i],
    )
  }
}

// Where the references of the object with this number start.
spec fn fields_before(objects: [Object], number: Int) -> Int {
  if objects.get(number - 1) is some(last) { last.first_field + last.header.field_count } else { 0 }
}

spec fn has_fingerprint(image: Image, object: Object) -> Bool {
  opaque
  object.fingerprint == fingerprint.value(
    object.header.field_count,
    object.header.data_size,
    layout.contents(image, object.offset),
  )
}

// Whether the blocks give each byte as many owners as the objects and the declared ranges do.
spec fn are_blocks_of(image: Image, objects: [Object], blocks: [Block]) -> Bool {
  opaque
  every byte: Int {
    coverage.owner_count(blocks, byte)
      == layout.objects_over(image, offsets_of(objects), byte) + layout.declared_over(image, byte)
  }
}
