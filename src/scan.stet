// Finds the objects in a heap's bytes.
//
// The bytes that aren't declared free or padding are read as objects, one after another. So objects
// never overlap each other, and however damaged a heap is, no byte is read as part of two.
part of heap

fn declared_blocks(image: Image) -> List<Block> {
  claim every byte: Int {
    coverage.owner_count(result, byte) == layout.declared_over(image, byte)
  }

  claim if is_well_formed(image) { are_ready_to_audit(result, image.bytes.size) }
  claim result.size <= image.free.size + image.padding.size

  var blocks = image.free.map(range => Block { range, owner: :free })
    + image.padding.map(range => Block { range, owner: :padding })
  blocks.retain(block => block.range.size > 0)
  blocks.sort_by_int(block => block.range.start)
  blocks
}

// Returns the objects' offsets.
fn scan(image: Image, declared: [Block]) -> List<u32> {
  proved require is_well_formed(image) and are_declared_in(image, declared)
  claim never panics
  claim terminates

  // Each object is really there, and none overlaps another.
  claim are_objects_in(image, result)

  // None starts in a declared range, and none is missed.
  claim every offset in result { layout.declared_over(image, offset) == 0 }
  claim skips_no_object(image, result, image.bytes.size)

  var offsets = List<u32>(), at = 0, next_declared = 0
  while at < image.bytes.size {
    decreases (declared.size - next_declared) + (image.bytes.size - at)
    invariant 0 <= next_declared <= declared.size and are_objects_in(image, offsets)
    invariant every offset in offsets { layout.end(image, offset) <= at }
    invariant every block in declared[..next_declared] { block.range.end() <= at }

    // Each header so far was read, or is inside something else.
    invariant skips_no_object(image, offsets, at)

    if declared.get(next_declared) is some(block) and block.range.start <= at {
      next_declared += 1
      at = max(at, block.range.end())
    } else if header_at(image, at) is some(found) {
      offsets.push(u32(at))
      at += found.size()
    } else {
      // Nothing owns this byte. The audit reports it, and the next word may start an object again.
      at = min((at + 1).round_up(word_size), image.bytes.size)
    }
  }

  offsets
}

// Returns none unless there's an aligned header here, whose object ends inside the heap.
pub fn header_at(image: Image, at: Int) -> Header? {
  claim if result is some(found) {
    is_header_at(image, at, found)
  } else {
    not layout.is_object(image, at)
  }

  if at % word_size != 0 { return none }
  found = try header.decode(try image.bytes.le64(at))
  if found.size() <= image.bytes.size - at { found } else { none }
}

fn read_objects(image: Image, offsets: [u32]) -> List<Object> {
  proved require is_well_formed(image) and are_objects_in(image, offsets)
  claim never panics
  claim offsets_of(result) == offsets and result.size <= image.bytes.size
  claim every object in result { is_header_at(image, object.offset, object.header) }
  claim every object in result { has_fingerprint(image, object) }
  claim every id, object in result { object.first_field == fields_before(result, id) }

  var objects = List<Object>(), field_total: u32 = 0
  for done, offset in offsets {
    invariant field_total == fields_before(objects, done)
    invariant max(field_total, done) <= (offsets.get(done) else image.bytes.size)

    found = header_at(image, offset) else panic("each offset is an object's")
    contents = image.bytes[Int(offset) + found.data_start()..][..found.data_size]
    hash = fingerprint.of(found, contents)
    objects.push(Object { offset, header: found, first_field: field_total, fingerprint: hash })
    field_total += found.field_count
  }

  objects
}

// Puts the objects among the declared ranges, in address order.
fn merge_blocks(image: Image, objects: [Object], declared: [Block]) -> List<Block> {
  proved require is_well_formed(image) and are_declared_in(image, declared)
  proved require are_apart(objects) and objects.size <= image.bytes.size
  proved require every object in objects { is_header_at(image, object.offset, object.header) }
  claim never panics
  claim terminates
  claim are_blocks_of(image, objects, result) and are_ready_to_audit(result, image.bytes.size)

  var blocks = List<Block>(), next_object = 0, next_declared = 0
  while next_object < objects.size or next_declared < declared.size {
    decreases (objects.size - next_object) + (declared.size - next_declared)
    invariant every byte: Int {
      coverage.owner_count(blocks, byte)
        == layout.objects_over(image, offsets_of(objects)[..next_object], byte)
          + coverage.owner_count(declared[..next_declared], byte)
    }

    invariant every block in blocks {
      (next_object == objects.size or block.range.start <= objects[next_object].offset)
        and (next_declared == declared.size
          or block.range.start <= declared[next_declared].range.start)
    }

    if objects.get(next_object) is some(object)
        and (next_declared == declared.size
          or object.offset < declared[next_declared].range.start) {
      blocks.push(Block { range: object.range(), owner: :object })
      next_object += 1
    } else {
      blocks.push(declared[next_declared])
      next_declared += 1
    }
  }

  blocks
}
