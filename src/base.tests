expect Base.read("0x8")?.address == 8
expect Base.read("0x100000000") == default_base
expect Base.read("0x00007F00c0De0000")?.address == 0x7F00_C0DE_0000
expect Base.read("0x8000000000000000")?.address == 0x8000_0000_0000_0000
expect Base.read("0xfffffffffffffff8")?.address == 0xFFFF_FFFF_FFFF_FFF8

expect "{Base { address: 0x00AB_0000 }}" == "0xab0000"

test "a base is 0x and 1 to 16 hex digits, and nothing else" {
  text = each(
    "",
    "0x",
    "8",
    "4096",
    "x8",
    "0X8",
    "00x8",
    "0x0x8",
    "+0x8",
    "-0x8",
    "0x+8",
    "0x-8",
    " 0x8",
    "0x8 ",
    "0x1_000",
    "0xg8",
    "0x８",
    "0x00000000000000008",
    "0x10000000000000008",
  )

  expect Base.read(text) is none
}

test "just the nonzero multiples of 8 are bases" (high: u64) {
  address = (high & ~15) | u64(each(0..16))
  expected = if address > 0 and address % 8 == 0 { some(address) } else { none }
  expect Base.read("0x{address.hex(16)}")?.address == expected
}

test "a base reads back as it's printed" (base: Base) { expect Base.read("{base}") == base }
