// Why the scan reads what src/layout.stet says is there.
part of heap

proof fn header_bytes(bytes: [u8], at: Int) {
  require 0 <= at, at + 8 <= bytes.size

  spec word = bytes.load_le64(at)
  claim u8.wrap(word) == bytes[at] and u8.wrap(word >> 8) == bytes[at + 1]
  claim u16.wrap(word >> 16) == bytes.load_le16(at + 2) and word >> 32 == bytes.load_le32(at + 4)
}

pub proof fn copies_share_a_fingerprint(before: Heap, after: Heap, original: Id, survivor: Id) {
  require original < before.objects.size, survivor < after.objects.size
  claim if before.data_of(original) == after.data_of(survivor)
      and before.fields_of(original).size == after.fields_of(survivor).size {
    before.objects[original].fingerprint == after.objects[survivor].fingerprint
  }
}
