// An object is a header word, a word for each of its references, and then its data, which is padded
// to a whole word. The header, from its lowest byte:
//
//   u8   0xB1. It's odd, so that a forwarding address can't be mistaken for a header
//   u8   the mark, which the collector may use, but has to leave as 0
//   u16  the number of references
//   u32  the number of bytes of data
import ./image { word_size }

must not panic

const signature = 0xB1

pub data Header { field_count: u16, data_size: u32, mark: u8 = 0 }

pub fn decode(word: u64) -> Header? {
  if u8.wrap(word) != signature { return none }
  Header { mark: u8.wrap(word >> 8), field_count: u16.wrap(word >> 16), data_size: u32(word >> 32) }
}

pub fn Header.encode(self) -> u64 {
  signature | (u64(@mark) << 8) | (u64(@field_count) << 16) | (u64(@data_size) << 32)
}

// Where the data starts, counting from the header.
pub fn Header.data_start(self) -> Size { word_size * (1 + Int(@field_count)) }

// The bytes that the object owns, including the padding after its data.
pub fn Header.size(self) -> Size { @data_start() + Int(@data_size).round_up(word_size) }

pub fn Header.has_shape_of(self, other: Header) -> Bool {
  @field_count == other.field_count and @data_size == other.data_size
}

// Whether the bytes start with this header, with any mark.
pub fn Header.matches(self, bytes: [u8]) -> Bool {
  bytes.le64(0) is some(word) and decode(word) is some(found) and found.has_shape_of(self)
}

pub fn Header.shape_text(self) -> Text {
  "{Int(@field_count).with_noun("reference")} and {Int(@data_size).with_noun("byte")} of data"
}

expect Header { field_count: 2, data_size: 9, mark: 1 }.encode() == 0x0000_0009_0002_01B1
expect Header { field_count: 2, data_size: 9 }.size() == 40
expect Header { field_count: 0, data_size: 0 }.size() == 8
expect decode(0x1000) is none

test "decoding undoes encoding" (header: Header) { expect decode(header.encode()) == header }
