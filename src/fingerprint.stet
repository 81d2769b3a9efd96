// A hash of an object's shape and data, which don't change when it moves.
//
// The verdict only relies on equal objects having equal fingerprints. But a diagnosis also takes
// equal fingerprints for equal objects, so a hash that's easy to undo would mislead it.
import siphash
import ./header { Header }

// It's fixed, so that the same images always get the same report.
const key: [u8; 16] = [0; 16]

pub fn of(shape: Header, contents: [u8]) -> u64 {
  siphash.siphash13(key, Header { ..shape, mark: 0 }.encode(), contents)
}
