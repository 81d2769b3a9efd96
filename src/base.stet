// The address of a generated heap's first byte, and how it's written on a command line.
import ./image { null, word_size }

pub data Base { address: u64 } where address != null and address % word_size == 0

// It's above 32 bits, to catch a collector that keeps addresses in an int.
pub const default_base = Base { address: 0x1_0000_0000 }

// Whether a heap of this size can start here. The format has it end below 2^64.
pub fn Base.has_room_for(self, size: u32) -> Bool { @address <= u64.max_value() - size }

pub Base is Shown {
  fn text(self) -> Text { image.hex(@address) }
}

pub Base is FromText {
  misfit = "must be a nonzero multiple of 8, written as 0x and 1 to 16 hex digits"

  fn read(text: Str) -> Base? {
    digits = try text.strip_prefix("0x")
    if digits.size > 16 { return none }

    // parse_digits would refuse the upper half of the addresses, which an Int can't hold.
    var address: u64 = 0
    for digit in digits.bytes { address = (address << 4) | u64(try digit.to_digit(16)) }

    if address == null or address % word_size != 0 { return none }
    Base { address }
  }
}
