import ./collector { Damage, Layout, collect_unaligned }
import ./exercise { Exercise }
import ./generate { Shape }
import ./image { Image }
import ./order { Order }
import ./plain
import ./sketch { sketch }

fn report_on(
  before: Image,
  after: Image,
  order: Order? = none,
  detail: Detail = Detail {},
) -> Text {
  was = Heap(before)
  now = Heap(after)
  var text = ""
  verdict = judge.decide(was, now, judge.Requirements { order })
  write(was, now, verdict, detail, line => text.add("{line}\n"))
  text
}

// The verdict's line and each finding's, without the headings and the advice.
fn essentials(report: Str) -> List<Text> {
  report.lines()
    .filter(line => line.starts_with("FAIL") or line.starts_with("  - "))
    .map(line => "{line.trim_prefix("  - ")}")
}

// The collector copied from 0x1000 to 0x2000.
fn copied(before: Str, after: Str) -> List<Text> {
  essentials(report_on(sketch(0x1000, before), sketch(0x2000, after)))
}

test "a pass says where the bytes went" {
  expect report_on(sketch(8, "a | a dead"), sketch(8, "a | pad:8 a free:5"))
    == "PASS: 1 of 2 objects survived, leaving 16 bytes live, 5 free and 8 of padding\n"
}

test "a failure lists the first few findings of each fault" {
  before = sketch(0x1000, "a | a>b b>c c>d d")
  after = sketch(0x2000, "a | !a>b !b>c !c>d !d junk:3")
  expect report_on(before, after) == """
    FAIL: mark left set, bytes with no owner

    mark left set (4)
      Likely mistake: {Fault.marked.mistake}
      - roots[0] at 0x2000
      - roots[0].0 at 0x2018
      - roots[0].0.0 at 0x2030
      and 1 more, which --all lists

    bytes with no owner (1)
      Likely mistake: {Fault.leak.mistake}
      - 3 bytes at 0x2058

    """
  expect essentials(report_on(before, after, none, Detail { findings_per_fault: none })).size == 6
}

test "bytes with two owners" {
  before = sketch(0x1000, "a | a>b b")
  after = sketch(0x2000, "a | a>b b free:16")
  expect essentials(report_on(before, Image { ..after, padding: [Range { start: 36, size: 4 }] }))
    == [
      "FAIL: live bytes given away",
      "4 bytes at 0x2024, in both the object roots[0].0 at 0x2018 and the padding range at 0x2024",
    ]
  expect essentials(report_on(before, Image { ..after, free: after.free + after.free })) == [
    "FAIL: bytes declared twice",
    "16 bytes at 0x2028, in both the free range at 0x2028 and the free range at 0x2028",
  ]
}

test "the wrong order" {
  before = sketch(0x1000, "a | a>b,c b c")
  after = sketch(0x1000, "a | a>b,c c b")
  expect essentials(report_on(before, after, :breadth_first))
    == ["FAIL: wrong order", "roots[0].1 at 0x1020 should come after roots[0].0 at 0x1030"]
  expect essentials(report_on(before, after, :unmoved)) == [
    "FAIL: wrong order",
    "roots[0].0 at 0x1030 was at 0x1020",
    "roots[0].1 at 0x1020 was at 0x1030",
  ]
  expect report_on(before, after, :sliding).ends_with("{Order.sliding.rule}.\n")
}

test "a root that was dropped" {
  expect copied("a - | a", "a | a") == ["FAIL: there were 2 roots, but 1 came back"]
}

test "a root that was added" {
  expect report_on(sketch(8, "a | a"), sketch(8, "a a | a")) == """
    FAIL: there was 1 root, but 2 came back
    Likely mistake: A work list was written out with the roots. Each root has to keep its place.

    """
}

test "a damaged object is still recognized, and so is what's behind it" {
  before = "a | a>b b=hello>c c"
  expect copied(before, "a | a>b b=help!>c !c") == [
    "FAIL: changed data, mark left set",
    "roots[0].0 at 0x2018: byte 3 of its data was 0x6c, and is now 0x70",
    "roots[0].0.0 at 0x2030",
  ]
  expect copied(before, "a | a>b b=hello !c") == [
    "FAIL: changed header, mark left set",
    "roots[0].0 at 0x2018: it had 1 reference and 5 bytes of data, and now has 0 references and 5 bytes of data",
    "roots[0].0.0 at 0x2028",
  ]
}

test "an object isn't lost because its changed data happens to be another's" {
  expect copied("a | a=1>b b=2>c c=0>-", "a | a=1>b b=0>c c=0>-")
    == ["FAIL: changed data", "roots[0].0 at 0x2018: byte 0 of its data was 0x32, and is now 0x30"]
}

test "a damaged object is recognized even if only the furthest object leads to it" {
  expect copied("a | a>b,c b c>b", "0x1000 | b=B c>b") == [
    "FAIL: lost object (never copied), changed data",
    "roots[0] still holds 0x1000, outside the heap, but its object is gone",
    "roots[0].0 at 0x2000: byte 0 of its data was 0x62, and is now 0x42",
  ]
}

test "data that was forwarded like a reference" {
  var before = sketch(0x1000, "a | a=12345678"), after = sketch(0x2000, "a | a=12345678")
  before.bytes.store_le64(8, 0x1000)
  after.bytes.store_le64(8, 0x2000)
  expect essentials(report_on(before, after)) == [
    "FAIL: data treated as a reference",
    "roots[0] at 0x2000: byte 1 of its data was 0x10, and is now 0x20",
  ]
}

test "data that was forwarded to a copy of garbage" {
  var before = sketch(0x1000, "a | a=12345678 x"), after = sketch(0x2000, "a | a=12345678 x")
  before.bytes.store_le64(8, 0x1010)
  after.bytes.store_le64(8, 0x2010)
  expect essentials(report_on(before, after))[0]
    == "FAIL: data treated as a reference, leftover garbage (held by data)"
}

test "data that was wiped wasn't forwarded, even if it looked like an address" {
  var before = sketch(0x1000, "a | a=12345678"), after = sketch(0x2000, "a | a=12345678")
  before.bytes.store_le64(8, 0x1000)
  after.bytes.store_le64(8, 0)
  expect essentials(report_on(before, after))[0] == "FAIL: changed data"
}

// The collector worked in place, at 0x1000.
fn in_place(before: Str, after: Str) -> List<Text> {
  essentials(report_on(sketch(0x1000, before), sketch(0x1000, after)))
}

test "split sharing gives both paths, and isn't repeated for what the copy holds" {
  expect copied("a b | a>b b>c c", "a b | a>b2 b>c c b2=b>c2 c2=c") == [
    "FAIL: split sharing",
    "roots[0].0 holds 0x2040, a second copy, but the object roots[1] is now at 0x2018",
  ]
}

test "merged twins" {
  expect copied("a b | a=x b=x", "a a | a=x") == [
    "FAIL: merged objects",
    "roots[1] holds 0x2000, the object roots[0], but its object is gone",
  ]
}

test "a stale reference, wherever it happens to land" {
  expect copied("a b | a>b b", "a b | a>0x1018 b") == [
    "FAIL: stale reference",
    "roots[0].0 still holds 0x1018, outside the heap, but the object roots[1] is now at 0x2018",
  ]

  // Nothing leads to b or c any more, but they aren't lost, and they aren't garbage.
  expect copied("a | a>b b>c c", "a | a>0x1018 b>c c") == [
    "FAIL: stale reference",
    "roots[0].0 still holds 0x1018, outside the heap, but its object is now at 0x2018",
  ]
  expect in_place("a b | dead a b", "0x1010 b | a b free:16") == [
    "FAIL: stale reference",
    "roots[0] still holds 0x1010, the object roots[1], but its object is now at 0x1000",
  ]
}

test "a lost object is reported once, and then what was lost with it" {
  expect copied("a | a>b,b b>c c", "a | a>0x1020,0x1020") == [
    "FAIL: lost object (never copied), lost object (behind another)",
    "roots[0].0 still holds 0x1020, outside the heap, but its object is gone",
    "roots[0].0.0, which was at 0x1038",
  ]
}

test "the other ways to lose an object" {
  before = "a | a>b b>c c"
  expect in_place(before, "a | a>0x1018 free:24 c") == [
    "FAIL: lost object (freed while live)",
    "roots[0].0 still holds 0x1018, in free space or padding, but its object is gone",
  ]
  expect in_place(before, "a | a>- free:24 c")
    == ["FAIL: lost object (unlinked)", "roots[0].0 is null, but its object is gone"]
  expect in_place(before, "a | a>0x1018 junk:24 c") == [
    "FAIL: lost object (overwritten), bytes with no owner",
    "roots[0].0 still holds 0x1018, where there's no object, but its object is gone",
    "24 bytes at 0x1018",
  ]
}

// The collector swept in place, so all that it changed is the ranges.
fn swept(before: Image, free: [(u32, u32)]) -> List<Text> {
  ranges = free.map(((start, size)) => Range { start, size })
  essentials(report_on(before, Image { ..before, free: ranges }))
}

test "a free range that ends too late doesn't lose the object after it" {
  expect swept(sketch(0x1000, "a | dead a>b dead2 b"), [(0, 24), (40, 17)]) == [
    "FAIL: live bytes given away",
    "8 bytes at 0x1010, in both the free range at 0x1000 and the object roots[0] at 0x1010",
    "1 byte at 0x1038, in both the free range at 0x1028 and the object roots[0].0 at 0x1038",
  ]
}

test "a free range that starts too late gives no live bytes away" {
  expect swept(sketch(0x1000, "a | dead a"), [(8, 8)])
    == ["FAIL: bytes with no owner", "8 bytes at 0x1000"]
}

test "leaked data that looks like a header doesn't hide the object after it" {
  var before = sketch(0x1000, "a | dead=12345678 a")
  before.bytes.store_le64(8, 0x0000_0010_0000_00B1)
  expect swept(before, [(0, 8)]) == ["FAIL: bytes with no owner", "8 bytes at 0x1008"]
}

test "an object that's cut off is still live if a range overlaps it" {
  after = Image { ..sketch(0x2000, "0x1000 | a"), free: [Range { start: 8, size: 8 }] }
  expect essentials(report_on(sketch(0x1000, "a | a"), after))[0]
    == "FAIL: stale reference, live bytes given away"
}

test "a stale reference doesn't make an object out of a live one's data" {
  var before = sketch(0x1000, "a b | free:8 a= b=12345678")
  var after = sketch(0x1000, "0x1008 0x1010 | b=12345678 a= free:8")
  before.bytes.store_le64(24, 0xB1)
  after.bytes.store_le64(8, 0xB1)
  expect essentials(report_on(before, after))[0] == "FAIL: stale reference"
}

test "a reference that's simply wrong" {
  expect copied("a - | a>b b", "a b | a>b+8 b") == [
    "FAIL: wrong reference",
    "roots[1] should be null, but holds 0x2018, the object roots[0].0",
    "roots[0].0 holds 0x2020, 8 bytes into the object roots[0].0, but its object is now at 0x2018",
  ]
}

test "twins that were cut off aren't called lost" {
  expect copied("a | a>b b>c,d c=x d=x", "a | a>b b>-,- c=x d=x") == [
    "FAIL: wrong reference",
    "roots[0].0.0 is null, but its object seems to have survived elsewhere",
    "roots[0].0.1 is null, but its object seems to have survived elsewhere",
  ]
}

test "a twin that's freed is lost, and the twin behind it isn't" {
  expect in_place("a | a>b b=x>c c=x>-", "a | a>0x1018 free:24 c=x>-") == [
    "FAIL: lost object (freed while live)",
    "roots[0].0 still holds 0x1018, in free space or padding, but its object is gone",
  ]
}

test "garbage has a path from the head of its dead structure" {
  heap = "a | a z y>z x>a,y,z"
  expect in_place(heap, heap) == [
    "FAIL: leftover garbage",
    "0x1038, which no root leads to",
    "0x1038.1 at 0x1020",
    "0x1038.2 at 0x1010",
  ]
}

test "garbage that hangs from a cycle starts on the cycle" {
  heap = "a | a tail x>y y>x,tail"
  expect in_place(heap, heap) == [
    "FAIL: leftover garbage (cycles)",
    "0x1038, which no root leads to",
    "0x1038.0 at 0x1020",
    "0x1038.1 at 0x1010",
  ]
}

test "a cycle that hangs from another isn't a head" {
  heap = "a | a z>w x>y y>x,z w>z"
  expect in_place(heap, heap) == [
    "FAIL: leftover garbage (cycles)",
    "0x1040, which no root leads to",
    "0x1040.0 at 0x1028",
    "0x1040.1 at 0x1010",
  ]
}

test "garbage is blamed on data only if that explains all of it" {
  var before = sketch(0x1000, "a | a=0123456789abcdef x>y y z")
  var after = sketch(0x1000, "a | a=0123456789abcdef x>y y free:16")
  before.bytes.store_le64(16, 0x1018)
  after.bytes.store_le64(16, 0x1018)
  expect essentials(report_on(before, after)) == [
    "FAIL: leftover garbage (held by data)",
    "roots[0].data[8], which was at 0x1018",
    "roots[0].data[8].0, which was at 0x1030",
  ]
  expect essentials(report_on(before, before))[0] == "FAIL: leftover garbage"
}

test "a spare copy of a live object, and an object from nowhere" {
  expect copied("a | a>b b", "a | a>b b b2=b new") == [
    "FAIL: leftover garbage, spare copy",
    "0x2038, which no root leads to",
    "0x2028 is a copy of roots[0].0 that no root leads to",
  ]
}

type FewObjects = Int where 0 <= it <= 40

test "whatever the damage, a failure has at least one finding" (
  shape: Shape,
  count: FewObjects,
  layout: Layout,
  seed: u64,
  damages: List<Damage>,
) {
  before = generate.heap(shape, count, seed)
  after = collector.damaged(before, collector.collect(before, layout, seed), damages)
  expect_explained(before, after)
}

test "on any exercise, a failure has a finding, even if an unrelated heap comes back" (
  drawn: Exercise,
  other: Exercise,
  layout: Layout,
  damages: List<Damage>,
) {
  before = drawn.image()
  unrelated = Exercise { ..other, roots: drawn.roots }.image()
  for returned in [collector.collect(before, layout, drawn.seed), before, unrelated] {
    expect_explained(before, returned)
    expect_explained(before, collector.damaged(before, returned, damages))
  }
}

fn expect_explained(before: Image, after: Image) {
  report = report_on(before, after, none, Detail { findings_per_fault: none })
  expect report.starts_with("PASS: ") == plain.passes(before, after)
  expect report.starts_with("PASS: ")
    or report.starts_with(
      if before.roots.size == 1 { "FAIL: there was" } else { "FAIL: there were" }
    )
    or report.contains("\n  - ")
}

test "the first fault is the one that the report names first" (
  drawn: Exercise,
  layout: Layout,
  damages: List<Damage>,
  required: judge.Requirements,
) {
  before = Heap(drawn.image())
  correct = collector.collect(before.image, layout, drawn.seed)
  after = Heap(collector.damaged(before.image, correct, damages))
  found = of_verdict(before, after, judge.decide(before, after, required))
  var text = ""
  found.write(before, Detail {}, line => text.add("{line}\n"))
  if found.first_fault() is some(fault) {
    expect text.lines()[0].cut(',').0 == "FAIL: {fault.title}"
  } else {
    expect text.starts_with("PASS: ") or text.starts_with("FAIL: there ")
  }
}

test "if nothing is freed, each dead object is reported once, as garbage" (drawn: Exercise) {
  before = drawn.image()
  dead_count = drawn.nodes.size - collector.breadth_first(before).size
  if dead_count == 0 { return }
  lines = essentials(report_on(before, before, none, Detail { findings_per_fault: none }))
  expect lines[0].starts_with("FAIL: leftover garbage") and not lines[0].has(',')
  expect lines.size == 1 + dead_count and Set.of(lines).size == lines.size
}

// In these shapes no two objects are alike, so a guess about an object can't go wrong.
table Distinct | shape: Shape {
  list         | :list
  diamonds     | :diamonds
  ring         | :ring
  tangle       | :tangle
}

test "one stale reference is reported as just that" (
  distinct: Distinct,
  count: FewObjects,
  is_sliding: Bool,
  seed: u64,
  choice: u16,
) {
  before = generate.heap(distinct.shape, count + 3, seed)
  layout: Layout = if is_sliding { :sliding } else { :scattered }
  var after = collector.collect(before, layout, seed)
  holders = collector.breadth_first(before)
  at = Int(choice) % holders.size
  stale = before.bytes.load_le64(Int(holders[at] - before.base) + 8)
  field = Int(collector.breadth_first(after)[at] - after.base) + 8
  if after.bytes.load_le64(field) == stale { return }

  after.bytes.store_le64(field, stale)
  lines = essentials(report_on(before, after))
  expect lines.size == 2 and lines[0] == "FAIL: stale reference"
  expect lines[1].contains(".0 still holds {hex(stale)}")
    or lines[1].contains("} still holds {hex(stale)}")
}

test "one duplicate is reported as just that" (
  distinct: Distinct,
  count: FewObjects,
  seed: u64,
  slot: u16,
) {
  before = generate.heap(distinct.shape, count, seed)
  correct = collector.collect(before, :scattered, seed)
  after = collector.damaged(before, correct, [:redirect_to_copy(slot)])
  objects = collector.breadth_first(correct)
  was = correct.roots + objects.flat_map(address => plain.references(correct, address))
  now = after.roots + objects.flat_map(address => plain.references(after, address))
  for index, target in was {
    if now[index] == target { continue }

    lines = essentials(report_on(before, after))
    if was.count(other => other == target) > 1 {
      // Each reference to whichever copy was met second is a finding.
      expect lines[0] == "FAIL: split sharing"
      expect lines[1..].all(line => line.contains("a second copy"))
    } else {
      // Only one reference led to the object, so the original is left over.
      expect lines.size == 2 and lines[0] == "FAIL: spare copy"
    }
  }
}

test "roots are said to have been dropped just if fewer came back" {
  (had, returned) = (each(0..4), each(0..4))
  report = report_on(sketch(8, "{"- ".repeat(had)}|"), sketch(8, "{"- ".repeat(returned)}|"))
  expect report.contains("dropped") == (returned < had)
  expect report.contains("Likely mistake") == (returned != had)
}

// The collector copied from 0x1000 to 0x2000, and didn't round sizes up.
fn packed(before: Str, after: Str) -> List<Text> {
  essentials(report_on(sketch(0x1000, before), sketch(0x2000, after, rounding: 1)))
}

test "each misaligned object is reported once, at its nearest reference, nearest first" {
  heap = "a d d | a=>b,c,d b=>c,e e c d"
  expect packed(heap, heap)
    == ["FAIL: misaligned object", "roots[1] at 0x204a", "roots[0].1 at 0x2041"]
  expect packed(heap, "a - d | a=>b,c,d b=>c,e pad:1 e c d") == [
    "FAIL: misaligned object",
    "roots[2] at 0x204b",
    "roots[0].1 at 0x2042",
    "roots[0].0.1 at 0x2039",
  ]
}

test "a misaligned object only needs its header, and then nothing else is diagnosed" {
  after =
    each("a | a>b !b", "a | a>b b=?", "a | !a>b b dead junk:3", "a | a=?>b b", "0x1000 | a>b b")
  expect packed("a | a>b b", after) == ["FAIL: misaligned object", "roots[0].0 at 0x2011"]
}

test "a survivor that's cut off still shows a misaligned object, beside those that roots do" {
  expect packed("a c | a>b b c", "0x1000 c | a>b b c")
    == ["FAIL: misaligned object", "roots[1] at 0x201a", "roots[0].0 at 0x2011"]
}

test "a misaligned object is found behind one whose last word the heap cuts short" {
  expect packed("a | a>b b", "a | pad:7 b a>b")
    == ["FAIL: misaligned object", "roots[0].0 at 0x2007"]
}

test "an object that the heap cuts short is no evidence for anything but a misaligned one" {
  before = sketch(0x1000, "a | a>b b")
  after = Image { ..sketch(0x2000, "a | b a>b"), free: [Range { start: 0, size: 1 }] }
  cut = Image { ..after, bytes: after.bytes[..each(17..40)] }
  expect essentials(report_on(before, cut))[0]
    == "FAIL: lost object (overwritten), bytes with no owner, lost object (behind another)"
}

test "an unaligned address is a misaligned object's only if all of its header is there" {
  before = sketch(0x1000, "a | a")
  after = sketch(0x2000, "a | pad:3 a")
  for at in 0..8 {
    var changed = copy after
    changed.bytes[3 + at] ^= 1
    expect report_on(before, changed).contains("misaligned") == (at == 1)
  }

  for size in 3..after.bytes.size {
    cut = Image { ..after, bytes: after.bytes[..size] }
    expect report_on(before, cut).contains("misaligned") == (size >= 11)
  }
}

test "an unaligned address without its object's header is a wrong reference" {
  expect copied("a | a>b b", "a | a>b+1 b")[0] == "FAIL: wrong reference"
  expect packed("- | a", "a | pad:1 a")[0] == "FAIL: wrong reference, bytes with no owner"
}

test "a collector that only misaligns objects is told so, and nothing else" (
  drawn: Exercise,
  shape: Shape,
  count: FewObjects,
  layout: Layout,
  skews: List<u8>,
  other_skew: u8?,
) {
  for before in [drawn.image(), generate.heap(shape, count, drawn.seed)] {
    expect_only_misaligned(before, collect_unaligned(before, layout, drawn.seed, [], none))
    expect_only_misaligned(before, collect_unaligned(before, layout, drawn.seed, skews, other_skew))
  }
}

test "one misaligned object is found, even if its data hides the objects that lead to it" (
  shape: Shape,
  layout: Layout,
  seed: u64,
) {
  var before = generate.heap(shape, 12, seed)
  live = collector.breadth_first(before)
  for skew in 1..8 {
    // Once the object is misaligned, this has a header at a multiple of 8.
    decoy = List.filled(8 - skew, u8(0)) + [0xB1, 0, 6, 0, 0, 0, 0, 0]
    for address in live { before = collector.overwritten(before, address, decoy) }
    for position in 0..live.size {
      skews = List.filled(position, u8(0)) + [u8(skew)]
      expect_only_misaligned(before, collect_unaligned(before, layout, seed, skews, 0))
    }
  }
}

fn expect_only_misaligned(before: Image, after: Image) {
  misaligned = collector.breadth_first(after).filter(address => address % 8 != 0)
  if misaligned.is_empty() { return }
  lines = essentials(report_on(before, after, detail: Detail { findings_per_fault: none }))
  expect lines[0] == "FAIL: misaligned object"

  // No object is named twice, or wrongly.
  named = misaligned.filter(address => lines.any(line => line.ends_with(" at {hex(address)}")))
  expect named.size == lines.size - 1

  // Only those that are behind others may be left out.
  var waiting = copy after.roots, seen = Set<u64>()
  while waiting.pop() is some(address) {
    if address % 8 != 0 {
      expect named.has(address)
    } else if address != 0 and seen.add(address) {
      waiting.extend(plain.references(after, address))
    }
  }
}
