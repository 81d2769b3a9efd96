// Lists a heap as text, for a student to read beside a verdict.
import codec
import ./heap { Heap, Id }
import ./image { hex }

pub fn write<E>(heap: Heap, print: fn(Str) fails E) {
  print("heap of {heap.image.bytes.size.with_noun("byte")} at {hex(heap.image.base)}")
  for index, address in heap.image.roots {
    print("roots[{index}] = {reference_text(heap, address)}")
  }

  var next_object: Id = 0
  for block in heap.blocks {
    start = hex(heap.address_at(block.range.start))
    if block.owner is :object {
      print("{start} {object_text(heap, next_object)}")
      next_object += 1
    } else {
      print("{start} {block.owner.name}, {Int(block.range.size).with_noun("byte")}")
    }
  }

  for flaw in heap.flaws {
    range = flaw.range()
    problem = if flaw is :gap(_) { "no owner" } else { "more than one owner" }
    print("{problem}: {Int(range.size).with_noun("byte")} at {hex(heap.address_at(range.start))}")
  }
}

fn object_text(heap: Heap, id: Id) -> Text {
  shape = heap.objects[id].header
  var text = "object"
  if shape.mark != 0 { text.add(" marked") }
  for index in 0..shape.field_count {
    text.add(" .{index}={reference_text(heap, heap.address_in(:field(id, index)))}")
  }

  if shape.data_size > 0 { text.add(" data={codec.hex(heap.data_of(id))}") }
  text
}

fn reference_text(heap: Heap, address: u64) -> Text {
  match heap.resolve(address) {
    :null => "null"
    :object(_) => hex(address)
    :stray => "{hex(address)}(stray)"
  }
}
