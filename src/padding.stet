// The limit that an exercise can put on declared padding.
import ./image { Image, Range, is_well_formed }
import ./layout
import ./stretches

// Whether more than `limit` bytes in a row are declared as padding.
pub spec fn exceeds(image: Image, limit: Int) -> Bool {
  opaque
  any run: Range { run.size > limit and is_padding(image, run) }
}

spec fn is_padding(image: Image, run: Range) -> Bool {
  every byte in Int(run.start)..run.start + run.size { layout.ranges_over(image.padding, byte) > 0 }
}

// Returns the stretches of padding that are longer than the limit, in address order.
pub fn too_long(image: Image, limit: u32) -> List<Range> {
  proved require is_well_formed(image)
  claim result.is_empty() == not exceeds(image, limit)

  found = stretches.of(image.padding)
  prove every byte: Int {
    stretches.covers(found, byte) == (layout.ranges_over(image.padding, byte) > 0)
  }

  prove every run: Range {
    if run.size > limit and is_padding(image, run) {
      any stretch in found { stretch.size > limit }
    }
  } by {
    stretches.one_holds(found, run)
  }

  found.filter(stretch => stretch.size > limit)
}
