// What an image's bytes mean, written from the README's format for claims to refer to. None of this
// runs, and it shares no code with the reader that it checks. Each `at` is an offset in the heap.
import ./image { Image, Range }

pub spec fn mark(image: Image, at: Int) -> u8 { image.bytes.get(at + 1) else 0 }

pub spec fn field_count(image: Image, at: Int) -> u16 { image.bytes.le16(at + 2) else 0 }

pub spec fn data_size(image: Image, at: Int) -> u32 { image.bytes.le32(at + 4) else 0 }

pub spec fn data_start(image: Image, at: Int) -> Int { at + 8 + 8 * field_count(image, at) }

pub spec fn end(image: Image, at: Int) -> Int {
  data_start(image, at) + (data_size(image, at) + 7) / 8 * 8
}

pub spec fn reference(image: Image, at: Int, index: Int) -> u64 {
  image.bytes.le64(at + 8 + 8 * index) else 0
}

pub spec fn contents(image: Image, at: Int) -> [u8] {
  if is_object(image, at) {
    image.bytes[data_start(image, at)..][..data_size(image, at)]
  } else {
    []
  }
}

// Whether the bytes here could be an object. Data and free space can look like one too.
pub spec fn is_object(image: Image, at: Int) -> Bool {
  at % 8 == 0 and image.bytes.get(at) == 0xB1 and end(image, at) <= image.bytes.size
}

pub spec fn ranges_over(ranges: [Range], byte: Int) -> Int {
  ranges.count(range => range.start <= byte < range.start + range.size)
}

pub spec fn declared_over(image: Image, byte: Int) -> Int {
  ranges_over(image.free, byte) + ranges_over(image.padding, byte)
}

pub spec fn objects_over(image: Image, objects: [u32], byte: Int) -> Int {
  objects.count(at => at <= byte < end(image, at))
}

// Whether these are objects, and each byte is in just one of them, a free range or a padding range.
pub spec fn is_tiled_by(image: Image, objects: [u32]) -> Bool {
  (every at in objects { is_object(image, at) }) and every byte in 0..image.bytes.size {
    objects_over(image, objects, byte) + declared_over(image, byte) == 1
  }
}

// Whether an image with these objects is fit to start an exercise.
pub spec fn is_exercise(image: Image, objects: [u32]) -> Bool {
  is_tiled_by(image, objects)
    and (every root in image.roots { is_null_or_object(image, objects, root) })
    and every at in objects { is_sound(image, objects, at) }
}

pub spec fn is_sound(image: Image, objects: [u32], at: Int) -> Bool {
  mark(image, at) == 0 and every index in 0..Int(field_count(image, at)) {
    is_null_or_object(image, objects, reference(image, at, index))
  }
}

pub spec fn is_null_or_object(image: Image, objects: [u32], address: u64) -> Bool {
  address == 0 or any at in objects { address == image.base + at }
}
