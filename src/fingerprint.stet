// A hash of an object's shape and data, which don't change when it moves.
//
// The verdict only relies on equal objects having equal fingerprints. But a diagnosis also takes
// equal fingerprints for equal objects, so a hash that's easy to undo would mislead it.
import siphash
import ./header { Header }

// It's fixed, so that the same images always get the same report.
const key: [u8; 16] = [0; 16]

// Claims use this, which can't depend on an object's mark or address.
pub spec fn value(field_count: u16, data_size: u32, contents: [u8]) -> u64 {
  opaque
  siphash.siphash_with_prefix_spec(
    key[..],
    Header { field_count, data_size }.encode(),
    contents,
    1,
    3,
  )
}

pub fn of(shape: Header, contents: [u8]) -> u64 {
  claim result == value(shape.field_count, shape.data_size, contents)

  siphash.siphash13(key, Header { ..shape, mark: 0 }.encode(), contents)
}
