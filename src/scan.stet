// Finds the objects in a heap's bytes.
//
// The bytes that aren't declared free or padding are read as objects, one after another. So objects
// never overlap each other, and however damaged a heap is, no byte is read as part of two.
part of heap

fn declared_blocks(image: Image) -> List<Block> {
  claim every byte: Int {
    coverage.owner_count(result, byte) == layout.declared_over(image, byte)
  }

  claim if is_well_formed(image) { are_ready_to_audit(result, image.bytes.size) }
  claim result.size <= image.free.size + image.padding.size

  var blocks = image.free.map(range => Block { range, owner: :free })
    + image.padding.map(range => Block { range, owner: :padding })
  blocks.retain(block => block.range.size > 0)
  blocks.sort_by_int(block => block.range.start)
  blocks
}

fn scan(image: Image) -> (List<Block>, List<Object>) {
  proved require is_well_formed(image)
  claim never panics
  claim terminates

  // Each object is really there, and none overlaps another.
  claim every object in result.1 { is_header_at(image, object.offset, object.header) }
  claim are_apart(result.1) and result.1.size <= image.bytes.size

  // None starts in a declared range, and none is missed.
  claim every object in result.1 { layout.declared_over(image, object.offset) == 0 }
  claim skips_no_object(image, offsets_of(result.1), image.bytes.size)

  // The rest of the Heap is built from these.
  claim every object in result.1 { has_fingerprint(image, object) }
  claim every id, object in result.1 { object.first_field == fields_before(result.1, id) }
  claim are_blocks_of(image, result.1, result.0) and are_ready_to_audit(result.0, image.bytes.size)

  declared = declared_blocks(image)
  var blocks = List<Block>(), objects = List<Object>()
  var at = 0, next_declared = 0, field_total: u32 = 0
  while at < image.bytes.size or next_declared < declared.size {
    decreases (declared.size - next_declared) + (image.bytes.size - at)
    invariant 0 <= at <= image.bytes.size
      and field_total <= at
      and blocks.size == objects.size + next_declared
    invariant 0 <= next_declared <= declared.size and are_apart(objects)
    invariant every object in objects {
      is_header_at(image, object.offset, object.header)
        and object.offset + object.header.size() <= at
    }

    invariant every byte: Int {
      coverage.owner_count(blocks, byte)
        == layout.objects_over(image, offsets_of(objects), byte)
          + coverage.owner_count(declared[..next_declared], byte)
    }

    invariant every id, object in objects { object.first_field == fields_before(objects, id) }
    invariant every object in objects { has_fingerprint(image, object) }
    invariant every block in declared[..next_declared] {
      min(block.range.end(), image.bytes.size) <= at
    }

    invariant skips_no_object(image, offsets_of(objects), at)
    invariant objects.size <= min(at, image.bytes.size)
    invariant every block in blocks {
      block.range.start <= at
        and if declared.get(next_declared) is some(next) {
          block.range.start <= next.range.start
        } else {
          true
        }
    }

    invariant field_total == fields_before(objects, objects.size)

    if declared.get(next_declared) is some(block) and block.range.start <= at {
      blocks.push(block)
      next_declared += 1
      at = max(at, block.range.end())
    } else if header_at(image, at) is some(found) {
      prove every block in declared { block.range.end() <= at or block.range.start > at }
      offset = u32(at)
      hash = fingerprint.of(found, image.bytes[at + found.data_start()..][..found.data_size])
      blocks.push(Block { range: Range { start: offset, size: u32(found.size()) }, owner: :object })
      objects.push(Object { offset, header: found, first_field: field_total, fingerprint: hash })
      field_total += found.field_count
      at += found.size()
    } else {
      // Nothing owns this byte. The audit reports it, and the next word may start an object again.
      at = min((at + 1).round_up(word_size), image.bytes.size)
    }
  }

  (blocks, objects)
}

// Returns none unless there's an aligned header here, whose object ends inside the heap.
fn header_at(image: Image, at: Int) -> Header? {
  claim if result is some(found) {
    is_header_at(image, at, found)
  } else {
    not layout.is_object(image, at)
  }

  if at % word_size != 0 { return none }
  found = try header.decode(try image.bytes.le64(at))
  if found.size() <= image.bytes.size - at { found } else { none }
}
