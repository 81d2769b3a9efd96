// Reads an image's heap as a graph of objects.
import ./coverage { Block, Flaw }
import ./fingerprint
import ./header { Header }
import ./image { Image, Offset, Range, is_well_formed, null, word_size }
import ./layout
import ./start_index { StartIndex }

part scan, proofs/heap

// An object's position in its heap's list of objects, which is in address order.
pub type Id = u32

pub data Object {
  offset: u32,
  header: Header,
  first_field: u32,  // Where its references start in Heap.fields.
  fingerprint: u64,
}

pub fn Object.range(self) -> Range { Range { start: @offset, size: u32(@header.size()) } }

// What a reference leads to. A stray one is neither null nor the address of an object.
pub type Target = null | object(Id) | stray

// What's at an address, in more detail than a Target.
pub type Place = null | outside | object(Id) | inside(Id, distance: Size) | declared | unowned

// A root or a field.
pub type Slot = root(u32) | field(holder: Id, index: u16)

pub type Heap {
  pub readonly image: Image,
  pub readonly objects: List<Object>,
  pub readonly roots: List<Target>,
  pub readonly blocks: List<Block>,  // The objects and the declared ranges, in address order.
  pub readonly flaws: List<Flaw>,
  fields: List<Target>,
  starts: StartIndex,
}
  claim is_well_formed(@image)
  // The objects are in the image, in address order.
  claim every object in @objects { is_header_at(@image, object.offset, object.header) }
  claim are_apart(@objects) and @objects.size <= @image.bytes.size
  // There's a flaw just if some byte isn't in exactly one object, free range or padding range.
  claim @flaws.is_empty() == layout.is_tiled_by(@image, offsets_of(@objects))
  // The roots and the fields lead where the image's addresses do.
  claim are_roots_of(@image, @objects, @roots) and are_fields_of(@image, @objects, @fields)
  claim every object in @objects {
    object.first_field + object.header.field_count <= @fields.size
  }
  claim every object in @objects { has_fingerprint(@image, object) }
  claim are_blocks_of(@image, @objects, @blocks)
  claim @starts.offsets == offsets_of(@objects) and @starts.heap_size == @image.bytes.size

pub spec fn offsets_of(objects: [Object]) -> [u32] { objects.map(object => object.offset) }

pub spec fn is_header_at(image: Image, at: Int, found: Header) -> Bool {
  opaque

  claim if result {
    at % 8 == 0 and 0 <= at and at + found.size() <= image.bytes.size
  }

  claim if result { layout.end(image, at) == at + found.size() }

  layout.is_object(image, at)
    and found.mark == layout.mark(image, at)
    and found.field_count == layout.field_count(image, at)
    and found.data_size == layout.data_size(image, at)
}

pub spec fn are_apart(objects: [Object]) -> Bool {
  every j in 0..objects.size {
    every i in 0..j {
      objects[i].offset + objects[i].header.size() <= objects[j].offset
    }
  }
}

pub spec fn is_scanned(heap: Heap) -> Bool { is_only_tiling(heap.image, offsets_of(heap.objects)) }

pub spec fn is_only_tiling(image: Image, offsets: [u32]) -> Bool {
  opaque
  every others: List<u32> {
    if layout.is_tiled_by(image, others) {
      layout.is_tiled_by(image, offsets) and every at: u32 { others.has(at) == offsets.has(at) }
    }
  }
}

pub spec fn leads_to(image: Image, offsets: [u32], address: u64, target: Target) -> Bool {
  opaque
  match target {
    :null => address == 0
    :object(id) => address != 0 and id < offsets.size and address == image.base + offsets[id]
    :stray => address != 0 and every at in offsets { address != image.base + at }
  }
}

spec fn are_roots_of(image: Image, objects: [Object], roots: [Target]) -> Bool {
  opaque
  roots.size == image.roots.size
    and every i, root in roots { leads_to(image, offsets_of(objects), image.roots[i], root) }
}

pub fn Heap.new(take image: Image) -> Heap {
  proved require is_well_formed(image)
  claim result.image == old image
  claim never panics
  claim terminates

  // If the bytes can be divided up without a flaw at all, these are the objects that do it.
  claim is_scanned(result)

  declared = declared_blocks(image)
  offsets = scan(image, declared)
  proof finds_every_tiling(image, offsets)
  assemble(image, offsets, declared)
}

// Returns the same image with other objects in it. It panics unless the offsets are those of
// objects that don't overlap, in address order.
pub fn Heap.with_objects(take self, offsets: [u32]) -> Heap {
  image = take @image
  var end = 0
  for done, offset in offsets {
    invariant are_objects_in(image, offsets[..done])
    invariant every earlier in offsets[..done] { layout.end(image, earlier) <= end }

    found = header_at(image, offset) else panic("each offset is an object's")
    if offset < end { panic("the objects are in order, and apart") }
    end = Int(offset) + found.size()
  }

  declared = declared_blocks(image)
  assemble(image, offsets, declared)
}

fn assemble(take image: Image, offsets: [u32], declared: [Block]) -> Heap {
  proved require is_well_formed(image)
  proved require are_objects_in(image, offsets) and are_declared_in(image, declared)
  claim result.image == old image and offsets_of(result.objects) == offsets
  claim never panics
  claim terminates

  objects = read_objects(image, offsets)
  blocks = merge_blocks(image, objects, declared)
  starts = StartIndex(offsets, image.bytes.size)
  Heap {
    flaws: coverage.audit(blocks, u32(image.bytes.size)),
    roots: image.roots.map(address => target_at(image, starts, address)),
    fields: read_fields(image, objects, starts),
    image,
    objects,
    blocks,
    starts,
  }
}

fn read_fields(image: Image, objects: [Object], starts: StartIndex) -> List<Target> {
  proved require starts.heap_size == image.bytes.size
  proved require every id, object in objects { object.first_field == fields_before(objects, id) }
  claim every object in objects {
    has_fields(image, starts.offsets, result, object, object.header.field_count)
  }

  var fields = List<Target>()
  for id, object in objects {
    invariant fields.size == fields_before(objects, id)

    for index in 0..Int(object.header.field_count) {
      invariant fields.size == object.first_field + index

      fields.push(target_at(image, starts, field_address(image, object, index)))
    }
  }

  fields
}

fn field_address(image: Image, object: Object, index: Int) -> u64 {
  image.bytes.load_le64(Int(object.offset) + word_size * (1 + index))
}

// Returns none if the address is outside the heap.
pub fn offset_of(image: Image, address: u64) -> Offset? {
  is_inside = address >= image.base and address - image.base < u64(image.bytes.size)
  if is_inside { Int(address - image.base) } else { none }
}

fn target_at(image: Image, starts: StartIndex, address: u64) -> Target {
  proved require starts.heap_size == image.bytes.size
  claim leads_to(image, starts.offsets, address, result)

  if address == null { return :null }
  offset = offset_of(image, address) else return :stray
  if starts.find(offset) is some(id) { :object(id) } else { :stray }
}

pub fn Heap.resolve(self, address: u64) -> Target { target_at(@image, @starts, address) }

pub fn Heap.place_of(self, address: u64) -> Place {
  if address == null { return :null }
  offset = offset_of(@image, address) else return :outside
  if @starts.last_up_to(offset) is some(id) {
    distance = offset - @objects[id].offset
    if distance == 0 { return :object(id) }
    if distance < @objects[id].header.size() { return :inside(id, distance) }
  }

  flaws_up_to = @flaws.partition_point(flaw => flaw.range().start <= offset)
  is_in_gap = @flaws[..flaws_up_to].last() is some(:gap(range)) and offset < range.end()
  if is_in_gap { :unowned } else { :declared }
}

pub fn Heap.address_at(self, offset: u32) -> u64 { @image.base + offset }

pub fn Heap.address_of(self, id: Id) -> u64 { @address_at(@objects[id].offset) }

pub fn Heap.address_in(self, slot: Slot) -> u64 {
  match slot {
    :root(index) => @image.roots[index]
    :field(holder, index) => field_address(@image, @objects[holder], index)
  }
}

pub fn Heap.target_in(self, slot: Slot) -> Target {
  match slot {
    :root(index) => @roots[index]
    :field(holder, index) => @fields_of(holder)[index]
  }
}

pub fn Heap.fields_of(self, id: Id) -> [Target] {
  require id < @objects.size
  claim result.size == layout.field_count(@image, @objects[id].offset)
  claim every index, target in result {
    leads_to(
      @image,
      offsets_of(@objects),
      layout.reference(@image, @objects[id].offset, index),
      target,
    )
  }

  object = @objects[id]
  @fields[object.first_field..][..object.header.field_count]
}

pub fn Heap.data_of(self, id: Id) -> [u8] {
  require id < @objects.size
  claim result == layout.contents(@image, @objects[id].offset)

  object = @objects[id]
  @image.bytes[Int(object.offset) + object.header.data_start()..][..object.header.data_size]
}
