import ./collector { Layout }
import ./exercise { Exercise }
import ./generate { Shape }
import ./image { Image }
import ./judge { Requirements }
import ./sketch { sketch }

fn orders_met(base: u64, blocks: Str) -> List<Order> {
  before = Heap(sketch(0x1000, "a d | d c b>c a>b,d"))
  after = Heap(sketch(base, "a d | {blocks}"))
  Order.all.filter(order => judge.decide(before, after, Requirements { order }) is :correct(_))
}

test "each order, worked by hand" {
  expect orders_met(0x1000, "d c b>c a>b,d") == [:unmoved, :sliding]
  expect orders_met(0x2000, "d c b>c a>b,d") == [:sliding]
  expect orders_met(0x1000, "d free:8 c b>c a>b,d") == [:sliding]
  expect orders_met(0x1000, "a>b,d d b>c c") == [:breadth_first]
  expect orders_met(0x1000, "a>b,d b>c c d") == [:depth_first]
  expect orders_met(0x1000, "c a>b,d b>c d").is_empty()
}

test "a collection passes just the orders that it's in" (
  shape: Shape,
  count: u8,
  layout: Layout,
  order: Order,
  seed: u64,
) {
  expect_order_verdict(generate.heap(shape, count % 40, seed), layout, order, seed)
}

test "so does a collection of any exercise" (drawn: Exercise, layout: Layout) {
  for order in Order.all {
    expect_order_verdict(drawn.image(), layout, order, drawn.seed)
  }
}

fn expect_order_verdict(before: Image, layout: Layout, order: Order, seed: u64) {
  after = collector.collect(before, layout, seed)
  wanted = Layout.from_name(order.name) else panic("each order is a layout too")
  is_in_order = if order is :unmoved {
    collector.breadth_first(before) == collector.breadth_first(after)
  } else {
    collector.survivors(before, layout, seed) == collector.survivors(before, wanted, seed)
  }

  verdict = judge.decide(Heap(before), Heap(after), Requirements { order })
  expect if is_in_order { verdict is :correct(_) } else { verdict is :misordered(_, _, _) }
}
