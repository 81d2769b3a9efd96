import ./sketch { sketch }

fn heap_of(text: Str) -> Heap { Heap(sketch(0x1000, text)) }

test "objects are found between the declared ranges" {
  heap = heap_of("b - | free:3 pad:5 a=ninebytes>b,-,a free:8 b=")
  expect heap.flaws.is_empty()
  expect heap.roots == [:object(1), :null]
  expect heap.fields_of(0) == [:object(1), :null, :object(0)] and heap.fields_of(1).is_empty()
  expect heap.data_of(0) == "ninebytes".bytes and heap.data_of(1).is_empty()
  expect heap.address_of(1) == 0x1040 and heap.address_in(:field(0, 0)) == 0x1040
}

test "only an object's own address leads to it" {
  heap = heap_of("a+1 a+8 0x1010 0x1018 0xff8 | a free:8")
  expect heap.roots == [:stray, :stray, :stray, :stray, :stray]
}

test "an object that's left in free space isn't an object" {
  heap = Heap(Image { ..sketch(0x1000, "a | a"), free: [Range { start: 0, size: 16 }] })
  expect heap.objects.is_empty() and heap.roots == [:stray] and heap.flaws.is_empty()
}

test "reading goes on after bytes that nothing owns" {
  heap = heap_of("| a junk:13 free:1 junk:2 b junk:1")
  expect heap.objects.size == 2
  expect heap.flaws == [
    :gap(Range { start: 16, size: 13 }),
    :gap(Range { start: 30, size: 2 }),
    :gap(Range { start: 48, size: 1 }),
  ]
}

test "an object has to be aligned, and to end inside the heap" {
  expect heap_of("| pad:4 a pad:4").objects.is_empty()
  var image = sketch(0x1000, "| a")
  image.bytes.truncate(15)
  expect Heap(image).objects.is_empty()
}

test "a fingerprint covers the shape and the data, but not the references or the mark" {
  prints = heap_of("| a=x>a !b=x>- c=y>a d=x").objects.map(object => object.fingerprint)
  expect prints[0] == prints[1] and prints[0] != prints[2] and prints[0] != prints[3]
}
