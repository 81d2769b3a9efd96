fn sample() -> Image {
  Image {
    base: 0x1000,
    roots: [0x1008],
    free: [Range { start: 0, size: 2 }],
    padding: [Range { start: 2, size: 1 }],
    bytes: [7, 8, 9],
  }
}

fn file_of(image: Image) -> List<u8> { encode(image) else panic("the image is small") }

test "the format, worked by hand" {
  file = concat([
    "HEAPIMG1",
    [0, 0x10, 0, 0, 0, 0, 0, 0],
    [3, 0, 0, 0, 1, 0, 0, 0, 1, 0, 0, 0, 1, 0, 0, 0],
    [8, 0x10, 0, 0, 0, 0, 0, 0],
    [0, 0, 0, 0, 2, 0, 0, 0],
    [2, 0, 0, 0, 1, 0, 0, 0],
    [7, 8, 9],
  ])

  expect file_of(sample()) == file
  expect decode(file) == sample()
}

test "decoding undoes encoding" (roots: List<u64>, bytes: List<u8>, cuts: List<(u8, Bool)>) {
  var image = Image { base: 8, roots, bytes }
  for (cut, is_free) in cuts {
    start = Int(cut) % (bytes.size + 1)
    range = Range { start: u32(start), size: u32(bytes.size - start) }
    if is_free { image.free.push(range) } else { image.padding.push(range) }
  }

  expect decode(file_of(image)) == image
}

test "a file that's cut short or too long is refused" {
  file = file_of(sample())
  for size in 0..32 { expect decode(copy file[..size]) fails :not_an_image }
  for size in 32..file.size { expect decode(copy file[..size]) fails :wrong_size(59, _) }
  expect decode(file + [0]) fails :wrong_size(59, 60)
  expect decode(concat(["HEAPIMG2", file[8..]])) fails :not_an_image
}

test "the heap can be anywhere that's aligned and doesn't hold null" {
  top = u64.max_value() - 7
  expect decode(file_of(Image { base: top, bytes: List.filled(7, u8(0)) })).base == top
  expect decode(file_of(Image { base: top, bytes: List.filled(8, u8(0)) })) fails :bad_base(_)
  expect decode(file_of(Image { base: 0 })) fails :bad_base(0)
  expect decode(file_of(Image { base: 12 })) fails :bad_base(12)
}

test "a range has to end inside the heap" {
  range = each(Range { start: 1, size: 3 }, Range { start: u32.max_value(), size: 1 })
  expect decode(file_of(Image { ..sample(), free: [range] })) fails :range_outside(_)
  expect decode(file_of(Image { ..sample(), padding: [range] })) fails :range_outside(_)
}

test "a refusal says what's wrong" {
  expect "{Malformed.wrong_size(59, 40)}" == "its counts add up to 59 bytes, but it has 40"
  expect "{Malformed.bad_base(12)}".starts_with("its base, 0xc, must be a nonzero multiple of 8")
  expect "{Malformed.range_outside(Range { start: 1, size: 3 })}"
    == "the range of 3 bytes at offset 1 runs past the end of the heap"
}
