// Reads an image's heap as a graph of objects.
//
// The bytes that aren't declared free or padding are read as objects, one after another. So objects
// never overlap each other, and however damaged a heap is, no byte is read as part of two.
import ./coverage { Block, Flaw }
import ./fingerprint
import ./header { Header }
import ./image { Image, Offset, Range, is_well_formed, null, word_size }
import ./layout
import ./start_index { StartIndex }

part proofs/heap

// An object's position in its heap's list of objects, which is in address order.
pub type Id = u32

pub data Object {
  offset: u32,
  header: Header,
  first_field: u32,  // Where its references start in Heap.fields.
  fingerprint: u64,
}

// What a reference leads to. A stray one is neither null nor the address of an object.
pub type Target = null | object(Id) | stray

// What's at an address, in more detail than a Target.
pub type Place = null | outside | object(Id) | inside(Id, distance: Size) | declared | unowned

// A root or a field.
pub type Slot = root(u32) | field(holder: Id, index: u16)

pub type Heap {
  pub readonly image: Image,
  pub readonly objects: List<Object>,
  pub readonly roots: List<Target>,
  pub readonly blocks: List<Block>,  // The objects and the declared ranges, in address order.
  pub readonly flaws: List<Flaw>,
  fields: List<Target>,
  starts: StartIndex,
}
  claim is_well_formed(@image)
  // The objects are in the image, in address order.
  claim every object in @objects { is_header_at(@image, object.offset, object.header) }
  claim are_apart(@objects) and @objects.size <= @image.bytes.size
  // There's a flaw just if some byte isn't in exactly one object, free range or padding range.
  claim @flaws.is_empty() == layout.is_tiled_by(@image, offsets_of(@objects))
  // If the bytes can be divided up without a flaw at all, these are the objects that do it.
  claim is_only_tiling(@image, offsets_of(@objects))
  // The roots and the fields lead where the image's addresses do.
  claim are_roots_of(@image, @objects, @roots) and are_fields_of(@image, @objects, @fields)
  claim every object in @objects {
    object.first_field + object.header.field_count <= @fields.size
  }
  claim every object in @objects { has_fingerprint(@image, object) }
  claim are_blocks_of(@image, @objects, @blocks)
  claim @starts.offsets == offsets_of(@objects) and @starts.heap_size == @image.bytes.size

pub spec fn offsets_of(objects: [Object]) -> [u32] { objects.map(object => object.offset) }

pub spec fn is_header_at(image: Image, at: Int, found: Header) -> Bool {
  opaque

  claim if result {
    at % 8 == 0 and 0 <= at and at + found.size() <= image.bytes.size
  }

  claim if result { layout.end(image, at) == at + found.size() }

  layout.is_object(image, at)
    and found.mark == layout.mark(image, at)
    and found.field_count == layout.field_count(image, at)
    and found.data_size == layout.data_size(image, at)
}

pub spec fn are_apart(objects: [Object]) -> Bool {
  every j in 0..objects.size {
    every i in 0..j {
      objects[i].offset + objects[i].header.size() <= objects[j].offset
    }
  }
}

pub spec fn is_only_tiling(image: Image, offsets: [u32]) -> Bool {
  opaque
  every others: List<u32> {
    if layout.is_tiled_by(image, others) {
      layout.is_tiled_by(image, offsets) and every at: u32 { others.has(at) == offsets.has(at) }
    }
  }
}

pub spec fn leads_to(image: Image, offsets: [u32], address: u64, target: Target) -> Bool {
  opaque
  match target {
    :null => address == 0
    :object(id) => address != 0 and id < offsets.size and address == image.base + offsets[id]
    :stray => address != 0 and every at in offsets { address != image.base + at }
  }
}

spec fn are_roots_of(image: Image, objects: [Object], roots: [Target]) -> Bool {
  opaque
  roots.size == image.roots.size
    and every i, root in roots { leads_to(image, offsets_of(objects), image.roots[i], root) }
}

spec fn are_fields_of(image: Image, objects: [Object], fields: [Target]) -> Bool {
  opaque
  every object in objects {
    has_fields(image, offsets_of(objects), fields, object, object.header.field_count)
  }
}

// Whether the object's first `count` references are in their place among all the fields.
spec fn has_fields(
  image: Image,
  offsets: [u32],
  fields: [Target],
  object: Object,
  count: Int,
) -> Bool {
  object.first_field + count <= fields.size and every i in 0..count {
    leads_to(
      image,
      offsets,
      layout.reference(image, object.offset, i),
      fields[object.first_field + i],
    )
  }
}

// Where the references of the object with this number start.
spec fn fields_before(objects: [Object], number: Int) -> Int {
  if objects.get(number - 1) is some(last) { last.first_field + last.header.field_count } else { 0 }
}

pub spec fn has_fingerprint(image: Image, object: Object) -> Bool {
  opaque
  object.fingerprint == fingerprint.value(
    object.header.field_count,
    object.header.data_size,
    layout.contents(image, object.offset),
  )
}

// Whether the blocks give each byte as many owners as the objects and the declared ranges do.
spec fn are_blocks_of(image: Image, objects: [Object], blocks: [Block]) -> Bool {
  opaque
  every byte: Int {
    coverage.owner_count(blocks, byte)
      == layout.objects_over(image, offsets_of(objects), byte) + layout.declared_over(image, byte)
  }
}

pub fn Heap.new(take image: Image) -> Heap {
  proved require is_well_formed(image)
  claim result.image == old image
  claim never panics
  claim terminates

  (blocks, objects) = scan(image)
  proof finds_every_tiling(image, objects)
  starts = StartIndex(objects.map(object => object.offset), image.bytes.size)
  Heap {
    flaws: coverage.audit(blocks, u32(image.bytes.size)),
    roots: image.roots.map(address => target_at(image, starts, address)),
    fields: read_fields(image, objects, starts),
    image,
    objects,
    blocks,
    starts,
  }
}

fn read_fields(image: Image, objects: [Object], starts: StartIndex) -> List<Target> {
  proved require starts.heap_size == image.bytes.size
  proved require every id, object in objects { object.first_field == fields_before(objects, id) }
  claim every object in objects {
    has_fields(image, starts.offsets, result, object, object.header.field_count)
  }

  var fields = List<Target>()
  for id, object in objects {
    invariant fields.size == fields_before(objects, id)
    invariant every i in 0..id {
      has_fields(image, starts.offsets, fields, objects[i], objects[i].header.field_count)
    }

    for index in 0..Int(object.header.field_count) {
      invariant fields.size == object.first_field + index
      invariant has_fields(image, starts.offsets, fields, object, index)

      fields.push(target_at(image, starts, field_address(image, object, index)))
    }
  }

  fields
}

fn field_address(image: Image, object: Object, index: Int) -> u64 {
  image.bytes.load_le64(Int(object.offset) + word_size * (1 + index))
}

fn declared_blocks(image: Image) -> List<Block> {
  claim every byte: Int {
    coverage.owner_count(result, byte) == layout.declared_over(image, byte)
  }

  claim if is_well_formed(image) { are_ready_to_audit(result, image.bytes.size) }
  claim result.size <= image.free.size + image.padding.size

  var blocks = image.free.map(range => Block { range, owner: :free })
    + image.padding.map(range => Block { range, owner: :padding })
  blocks.retain(block => block.range.size > 0)
  blocks.sort_by_int(block => block.range.start)
  blocks
}

fn scan(image: Image) -> (List<Block>, List<Object>) {
  proved require is_well_formed(image)
  claim never panics
  claim terminates
  claim are_ready_to_audit(result.0, image.bytes.size)
  claim every object in result.1 { is_header_at(image, object.offset, object.header) }
  claim every object in result.1 { has_fingerprint(image, object) }
  claim are_apart(result.1) and result.1.size <= image.bytes.size
  claim every object in result.1 { layout.declared_over(image, object.offset) == 0 }
  claim skips_no_object(image, offsets_of(result.1), image.bytes.size)
  claim every id, object in result.1 { object.first_field == fields_before(result.1, id) }
  claim are_blocks_of(image, result.1, result.0)

  declared = declared_blocks(image)
  var blocks = List<Block>(), objects = List<Object>()
  var at = 0, next_declared = 0, field_total: u32 = 0
  while at < image.bytes.size or next_declared < declared.size {
    decreases (declared.size - next_declared) + (image.bytes.size - at)
    invariant 0 <= at <= image.bytes.size
      and field_total <= at
      and blocks.size == objects.size + next_declared
    invariant 0 <= next_declared <= declared.size and are_apart(objects)
    invariant every object in objects {
      is_header_at(image, object.offset, object.header)
        and object.offset + object.header.size() <= at
    }

    invariant every byte: Int {
      coverage.owner_count(blocks, byte)
        == layout.objects_over(image, offsets_of(objects), byte)
          + coverage.owner_count(declared[..next_declared], byte)
    }

    invariant every id, object in objects { object.first_field == fields_before(objects, id) }
    invariant every object in objects { has_fingerprint(image, object) }
    invariant every block in declared[..next_declared] {
      min(block.range.end(), image.bytes.size) <= at
    }

    invariant skips_no_object(image, offsets_of(objects), at)
    invariant objects.size <= min(at, image.bytes.size)
    invariant every block in blocks {
      block.range.start <= at
        and if declared.get(next_declared) is some(next) {
          block.range.start <= next.range.start
        } else {
          true
        }
    }

    invariant field_total == fields_before(objects, objects.size)

    if declared.get(next_declared) is some(block) and block.range.start <= at {
      blocks.push(block)
      next_declared += 1
      at = max(at, block.range.end())
    } else if header_at(image, at) is some(found) {
      prove every block in declared { block.range.end() <= at or block.range.start > at }
      offset = u32(at)
      hash = fingerprint.of(found, image.bytes[at + found.data_start()..][..found.data_size])
      blocks.push(Block { range: Range { start: offset, size: u32(found.size()) }, owner: :object })
      objects.push(Object { offset, header: found, first_field: field_total, fingerprint: hash })
      field_total += found.field_count
      at += found.size()
    } else {
      // Nothing owns this byte. The audit reports it, and the next word may start an object again.
      at = min((at + 1).round_up(word_size), image.bytes.size)
    }
  }

  (blocks, objects)
}

// Returns none unless there's an aligned header here, whose object ends inside the heap.
fn header_at(image: Image, at: Int) -> Header? {
  claim if result is some(found) {
    is_header_at(image, at, found)
  } else {
    not layout.is_object(image, at)
  }

  bytes = image.bytes
  if at % word_size != 0 { return none }
  found = try header.decode(try bytes.le64(at))
  if found.size() <= bytes.size - at { found } else { none }
}

// Returns none if the address is outside the heap.
fn offset_of(image: Image, address: u64) -> Offset? {
  is_inside = address >= image.base and address - image.base < u64(image.bytes.size)
  if is_inside { Int(address - image.base) } else { none }
}

fn target_at(image: Image, starts: StartIndex, address: u64) -> Target {
  proved require starts.heap_size == image.bytes.size
  claim leads_to(image, starts.offsets, address, result)

  if address == null { return :null }
  offset = offset_of(image, address) else return :stray
  if starts.find(offset) is some(id) { :object(id) } else { :stray }
}

pub fn Heap.resolve(self, address: u64) -> Target { target_at(@image, @starts, address) }

pub fn Heap.place_of(self, address: u64) -> Place {
  if address == null { return :null }
  offset = offset_of(@image, address) else return :outside
  if @starts.last_up_to(offset) is some(id) {
    distance = offset - @objects[id].offset
    if distance == 0 { return :object(id) }
    if distance < @objects[id].header.size() { return :inside(id, distance) }
  }

  flaws_up_to = @flaws.partition_point(flaw => flaw.range().start <= offset)
  is_in_gap = @flaws[..flaws_up_to].last() is some(:gap(range)) and offset < range.end()
  if is_in_gap { :unowned } else { :declared }
}

pub fn Heap.address_at(self, offset: u32) -> u64 { @image.base + offset }

pub fn Heap.address_of(self, id: Id) -> u64 { @address_at(@objects[id].offset) }

pub fn Heap.address_in(self, slot: Slot) -> u64 {
  match slot {
    :root(index) => @image.roots[index]
    :field(holder, index) => field_address(@image, @objects[holder], index)
  }
}

pub fn Heap.target_in(self, slot: Slot) -> Target {
  match slot {
    :root(index) => @roots[index]
    :field(holder, index) => @fields_of(holder)[index]
  }
}

pub fn Heap.fields_of(self, id: Id) -> [Target] {
  require id < @objects.size
  claim result.size == layout.field_count(@image, @objects[id].offset)
  claim every index, target in result {
    leads_to(
      @image,
      offsets_of(@objects),
      layout.reference(@image, @objects[id].offset, index),
      target,
    )
  }

  object = @objects[id]
  @fields[object.first_field..][..object.header.field_count]
}

pub fn Heap.data_of(self, id: Id) -> [u8] {
  require id < @objects.size
  claim result == layout.contents(@image, @objects[id].offset)

  object = @objects[id]
  @image.bytes[Int(object.offset) + object.header.data_start()..][..object.header.data_size]
}
