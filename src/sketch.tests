// Builds small images from text, for tests. It follows the README's format by itself, without the
// program's own code for headers.
//
// A sketch lists the roots, then "|", and then the heap's blocks in address order:
//
//   "a - | a>b,- free:16 b=hi"
//
// Here the roots are a and null. a has references to b and null, and b has the data "hi". Without
// "=", an object's data is its name. A reference may be a number, or a name and a distance, as in
// "b+8". "!" before a name sets the mark, "pad:8" is padding and "junk:8" isn't declared at all.
// Objects' sizes are rounded up to whole words, unless `rounding` is 1.
import ./image { Image, Range }

type Piece { name: Str, references: List<Str>, contents: Str, is_marked: Bool }

fn piece(word: Str) -> Piece {
  (head, references) = word.cut('>')
  (name, contents) = head.trim_prefix("!").cut('=')
  Piece {
    name,
    references: if references is some(list) { list.split(',').list() } else { [] },
    contents: contents else name,
    is_marked: word.starts_with("!"),
  }
}

fn number(text: Str) -> Int {
  (if text.strip_prefix("0x") is some(digits) { digits.parse_digits(16) } else { text.to_int() })
    else panic("{text} is neither a name nor a number")
}

fn size_of(word: Str, rounding: Int) -> Int {
  if word.cut(':') is (_, some(size)) { return u16.of(number(size)) else panic("it's too large") }
  object = piece(word)
  8 + 8 * object.references.size + object.contents.size.round_up(rounding)
}

fn address_of(reference: Str, addresses: Map<Text, u64>) -> u64 {
  if reference == "-" { return 0 }
  (name, distance) = reference.cut('+')
  (addresses.get(name) else u64(number(name))) + u64(number(distance else "0"))
}

pub fn sketch(base: u64, text: Str, rounding: Int = 8) -> Image {
  (roots, some(blocks)) = text.cut('|') else panic("a sketch has a |")
  var addresses = Map<Text, u64>(), next = base
  for word in blocks.words() {
    addresses[piece(word).name] = next
    next += u64(size_of(word, rounding))
  }

  var image = Image { base, roots: roots.words().map(root => address_of(root, addresses)) }
  for word in blocks.words() {
    range = Range { start: u32(image.bytes.size), size: u32(size_of(word, rounding)) }
    if word.starts_with("free:") { image.free.push(range) }
    if word.starts_with("pad:") { image.padding.push(range) }
    if not word.has(':') {
      object = piece(word)
      image.bytes.extend([0xB1, u8(Int(object.is_marked))])
      image.bytes.put_le16(u16(object.references.size))
      image.bytes.put_le32(u32(object.contents.size))
      for reference in object.references { image.bytes.put_le64(address_of(reference, addresses)) }
      image.bytes.extend(object.contents)
    }

    image.bytes.grow_to(range.end(), 0)
  }

  image
}
