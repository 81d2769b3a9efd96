// Makes awkward heaps. It first plans a graph, and then scatters it through memory, so that address
// order has nothing to do with the order in which a collector meets the objects.
import cli
import random { Rng }
import ./base { Base, default_base }
import ./header { Header }
import ./image { Image, Range, null, word_size }

// An object and the gap before it take at most 128 bytes on average, so this many fit in an image.
pub type ObjectCount = Int where 0 <= it <= 30_000_000

pub type Shape =
  | mixed     // all of the structures below, linked to each other
  | list      // one long chain, which overflows a recursive collector's stack
  | diamonds  // each object is shared, so a collector that doesn't notice takes forever
  | ring      // cycles in both directions, and objects that refer to themselves
  | twins     // objects with the same contents, many of them only a header
  | wide      // objects with as many references as a header can count
  | decoys    // data that looks like addresses and headers
  | tangle    // random references
  | dead      // mixed, but nothing is live
  | full      // mixed, but everything is live and no byte is free

pub data Recipe {
  shape: Shape = :mixed,       // what makes it awkward
  objects: ObjectCount = 100,  // how many objects, live or dead
  seed: u64 = 1,               // each seed gives another heap
  base: Base = default_base,   // where the heap starts
}

Shape is cli.Cli
Recipe is cli.Cli { shape as "--shape", base as "--base ADDRESS" }

// Returns the options that make `generate` write this heap.
pub fn Recipe.options(self) -> Text {
  options = "--shape {@shape.name} --objects {@objects} --seed {@seed}"
  if @base == default_base { options } else { "{options} --base {@base}" }
}

// The base is so high that a heap of this many bytes wouldn't be a valid image.
pub data NoRoom { base: Base, size: u32 }

const structures: List<Shape> = [:list, :diamonds, :ring, :twins, :wide, :decoys, :tangle]

type Filling = noise | constant | decoy
type Node { header: Header, filling: Filling, first_link: u32 }

// Roots and links hold the numbers of nodes, or none for null.
type Plan { nodes: List<Node> = [], links: List<u32?> = [], roots: List<u32?> = [] }

pub fn heap(shape: Shape, count: ObjectCount, seed: u64, base: Base = default_base) -> Image {
  // It starts where it was asked to, and no address in it wraps around.
  claim if succeeds {
    result.base == base.address and result.base + result.bytes.size < 1 << 64
  }

  var rng = random.new(seed), plan = Plan {}
  live_count = match shape {
    :dead => 0
    :full => count
    else => count - count / 3
  }

  for head in plan.add_structures(shape, live_count, edit rng) { plan.roots.push(head) }
  _ = plan.add_structures(shape, count - live_count, edit rng)

  // One root is null, and one object has two roots.
  plan.roots.push(none)
  if live_count > 0 {
    plan.roots.extend([u32(rng.below(live_count)); 2].map(node => some(node)))
  }

  rng.shuffle(edit plan.roots)

  var image = Image { base: base.address }
  offsets = place(plan, edit image, shape is not :full, edit rng)
  size = u32(image.bytes.size)
  if not base.has_room_for(size) { fail NoRoom { base, size } }

  write(plan, offsets, edit image, edit rng)
  image
}

// Fails as `heap` would. Only a base in the top 4 GiB needs the heap to be made, to learn its size.
pub fn Recipe.check_room(self) {
  if not @base.has_room_for(image.max_heap_size) { _ = heap(@shape, @objects, @seed, @base) }
}

// Adds `count` nodes, and returns some from which all the others can be reached.
fn Plan.add_structures(edit self, shape: Shape, count: Size, edit rng: Rng) -> List<u32> {
  parts = if structures.has(shape) { [shape] } else { structures }
  var heads = List<u32>(), left = count
  for index, structure in parts {
    size = left.ceil_div(parts.size - index)
    if size > 0 { heads.push(u32(@nodes.size)) }
    @add_structure(structure, size, edit rng)
    left -= size
  }

  heads
}

// A link that would lead past the structure's end is null, or leads into an earlier structure. The
// live ones come first, so garbage may refer to live objects, but never the reverse.
fn Plan.add_structure(edit self, structure: Shape, size: Size, edit rng: Rng) {
  first = @nodes.size
  for position in 0..size {
    links = links_of(structure, position, size, edit rng)
    (filling, data_size) = data_of(structure, position, edit rng)
    @nodes.push(Node {
      header: Header { field_count: u16(links.size), data_size: u32(data_size) },
      filling,
      first_link: u32(@links.size),
    })

    for link in links {
      if link < size {
        @links.push(u32(first + link))
      } else {
        @links.push(if first > 0 and rng.below(2) == 0 { u32(rng.below(first)) } else { none })
      }
    }
  }
}

// Returns the positions that a node links to. Each node but the first has a link from an earlier
// one.
fn links_of(structure: Shape, position: Size, size: Size, edit rng: Rng) -> List<Int> {
  next = position + 1
  match structure {
    :list => [next]
    :diamonds => [next, next]
    :ring => [(position + size - 1) % size, position, next % size]
    :twins => children(position, 2, size)
    :wide => children(position, u16.max_value(), size)
    :decoys => [2 * position + 1, 2 * position + 2]
    :tangle => {
      var links = List.filled_by(rng.below(4), _ => rng.below(size + size / 4 + 1))
      links.insert(rng.below(links.size + 1), next)
      links
    }
    :mixed | :dead | :full => panic("{structure.name} isn't a single structure")
  }
}

// Returns a node's children, in a tree that's numbered level by level.
fn children(position: Size, width: Size, size: Size) -> List<Int> {
  first = position * width + 1
  List.filled_by((size - first).clamp(0, width), index => first + index)
}

// Returns what a node's data is made of, and its size.
fn data_of(structure: Shape, position: Size, edit rng: Rng) -> (Filling, Int) {
  if structure is :twins { return (:constant, 3 * rng.below(2)) }
  if structure is :decoys { return (:decoy, word_size * rng.between(2, 4)) }
  (:noise, if position % 512 == 20 { rng.between(256, 2048) } else { rng.between(3, 24) })
}

// Chooses each node's offset, and fills the image with noise, with gaps between some of the nodes.
fn place(plan: Plan, edit image: Image, has_gaps: Bool, edit rng: Rng) -> List<u32> {
  var order = List.filled_by(plan.nodes.size, node => u32(node))
  rng.shuffle(edit order)
  var offsets = List.filled(plan.nodes.size, u32(0)), end: u32 = 0
  for node in order {
    if has_gaps and rng.below(4) == 0 {
      gap = Range { start: end, size: u32(word_size * rng.between(1, 4)) }
      if gap.size == word_size { image.padding.push(gap) } else { image.free.push(gap) }
      end += gap.size
    }

    offsets[node] = end
    end += u32(plan.nodes[node].header.size())
  }

  image.bytes = rng.bytes(end)
  offsets
}

fn write(plan: Plan, offsets: [u32], edit image: Image, edit rng: Rng) {
  base = image.base
  image.roots = plan.roots.map(link => address_of(link, base, offsets))
  for number, node in plan.nodes {
    edit object = image.bytes[offsets[number]..][..node.header.size()]
    object.store_le64(0, node.header.encode())
    for index, link in plan.links[node.first_link..][..node.header.field_count] {
      object.store_le64(word_size * (1 + index), address_of(link, base, offsets))
    }

    edit contents = object[node.header.data_start()..][..node.header.data_size]
    match node.filling {
      :noise => {}
      :constant => contents.fill('=')
      :decoy => for at in 0..contents.size by word_size {
        other = rng.below(plan.nodes.size)
        is_address = rng.below(3) > 0
        word = if is_address { base + offsets[other] } else { plan.nodes[other].header.encode() }
        contents.store_le64(at, word)
      }
    }
  }
}

fn address_of(link: u32?, base: u64, offsets: [u32]) -> u64 {
  if link is some(node) { base + offsets[node] } else { null }
}
