// Draws sound exercises such as a teacher might write by hand, and the generator never does. They
// may have no roots, no objects, odd or empty ranges in any order, or an extreme base.
import random
import ./image { Image }
import ./sketch { sketch }

pub table Base   | address: u64 {
  lowest         | 8
  across_32_bits | (1 << 32) - 64
  across_63_bits | 0x7FFF_FFFF_FFFF_FFC0
  near_the_top   | 0xFFFF_FFFF_FFFF_0000
}

// The last two are a word of data that looks like something else.
pub type Contents = empty | x | y | zero_byte | nine_bytes | address(object: u8) | header

// Each number picks one of the objects.
pub type Links = List<u8?> where it.size <= 4

// A gap is a word before the object, of which so many bytes are free, and the rest are padding.
pub data Node { links: Links, contents: Contents, gap: u8? }
pub type Nodes = List<Node> where it.size <= 12

pub data Exercise { base: Base, roots: Links, nodes: Nodes, last_free: u8, seed: u64 }

pub fn Exercise.image(self) -> Image {
  var text = "{@names(@roots).join(" ")} |"
  for number, node in @nodes {
    if node.gap is some(free) { text.add(" free:{free % 9} pad:{8 - free % 9}") }
    text.add(" n{number}={placeholder(node.contents)}")
    if not node.links.is_empty() { text.add(">{@names(node.links).join(",")}") }
  }

  // Extra roots, which are taken off again, give each object's address.
  everything = @names(List.filled_by(@nodes.size, number => some(u8(number)))).join(" ")
  var drawn = sketch(@base.address, "{everything} {text} free:{@last_free % 20}")
  addresses = copy drawn.roots[..@nodes.size]
  drawn.roots.remove_range(0, @nodes.size)

  for number, node in @nodes {
    at = Int(addresses[number] - drawn.base) + 8 + 8 * node.links.size
    match node.contents {
      :zero_byte => drawn.bytes[at] = 0
      :address(object) => drawn.bytes.store_le64(at, addresses[Int(object) % @nodes.size])
      :header => drawn.bytes.store_le64(at, 0xB1)
      else => {}
    }
  }

  // What's in free space and padding looks like headers too.
  for range in drawn.free + drawn.padding {
    if range.size > 0 and range.start % 8 == 0 { drawn.bytes[range.start] = 0xB1 }
  }

  var rng = random.new(@seed)
  rng.shuffle(edit drawn.free)
  rng.shuffle(edit drawn.padding)
  drawn
}

fn Exercise.names(self, links: [u8?]) -> List<Text> {
  links.map(link => {
    if link is some(object) and @nodes.size > 0 { "n{Int(object) % @nodes.size}" } else { "-" }
  })
}

fn placeholder(contents: Contents) -> Str {
  match contents {
    :empty => ""
    :x | :zero_byte => "x"
    :y => "y"
    :nine_bytes => "ninebytes"
    :address(_) | :header => "one_word"
  }
}
