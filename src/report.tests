import ./image { Image }
import ./order { Order }
import ./sketch { sketch }

fn report_on(
  before: Image,
  after: Image,
  order: Order? = none,
  detail: Detail = Detail {},
) -> Text {
  was = Heap(before)
  now = Heap(after)
  var text = ""
  write(was, now, judge.decide(was, now, order), detail, line => text.add("{line}\n"))
  text
}

// The verdict's line and each finding's, without the headings and the advice.
fn essentials(report: Str) -> List<Text> {
  report.lines()
    .filter(line => line.starts_with("FAIL") or line.starts_with("  - "))
    .map(line => "{line.trim_prefix("  - ")}")
}

// The collector copied from 0x1000 to 0x2000.
fn copied(before: Str, after: Str) -> List<Text> {
  essentials(report_on(sketch(0x1000, before), sketch(0x2000, after)))
}

test "a pass says where the bytes went" {
  expect report_on(sketch(8, "a | a dead"), sketch(8, "a | pad:8 a free:5"))
    == "PASS: 1 of 2 objects survived, leaving 16 bytes live, 5 free and 8 of padding\n"
}

test "a failure lists the first few findings of each fault" {
  before = sketch(0x1000, "a | a>b b>c c>d d")
  after = sketch(0x2000, "a | !a>b !b>c !c>d !d junk:3")
  expect report_on(before, after) == """
    FAIL: mark left set, bytes with no owner

    mark left set (4)
      Likely mistake: {Fault.marked.mistake}
      - roots[0] at 0x2000
      - roots[0].0 at 0x2018
      - roots[0].0.0 at 0x2030
      and 1 more, which --all lists

    bytes with no owner (1)
      Likely mistake: {Fault.leak.mistake}
      - 3 bytes at 0x2058

    """
  expect essentials(report_on(before, after, none, Detail { findings_per_fault: none })).size == 6
}

test "bytes with two owners" {
  before = sketch(0x1000, "a | a>b b")
  after = sketch(0x2000, "a | a>b b free:16")
  expect essentials(report_on(before, Image { ..after, padding: [Range { start: 36, size: 4 }] }))
    == [
      "FAIL: live bytes given away",
      "4 bytes at 0x2024, in both the object roots[0].0 and the padding range at 0x2024",
    ]
  expect essentials(report_on(before, Image { ..after, free: after.free + after.free })) == [
    "FAIL: bytes declared twice",
    "16 bytes at 0x2028, in both the free range at 0x2028 and the free range at 0x2028",
  ]
}

test "the wrong order" {
  before = sketch(0x1000, "a | a>b,c b c")
  after = sketch(0x1000, "a | a>b,c c b")
  expect essentials(report_on(before, after, :breadth_first))
    == ["FAIL: wrong order", "roots[0].1 at 0x1020 should come after roots[0].0 at 0x1030"]
  expect essentials(report_on(before, after, :unmoved)) == [
    "FAIL: wrong order",
    "roots[0].0 at 0x1030 was at 0x1020",
    "roots[0].1 at 0x1020 was at 0x1030",
  ]
  expect report_on(before, after, :sliding).ends_with("{Order.sliding.rule}.\n")
}

test "a root that was dropped" {
  expect copied("a - | a", "a | a") == ["FAIL: there were 2 roots, but 1 came back"]
}

test "a damaged object is still recognized, and so is what's behind it" {
  before = "a | a>b b=hello>c c"
  expect copied(before, "a | a>b b=help!>c !c") == [
    "FAIL: changed data, mark left set",
    "roots[0].0 at 0x2018: byte 3 of its data was 0x6c, and is now 0x70",
    "roots[0].0.0 at 0x2030",
  ]
  expect copied(before, "a | a>b b=hello !c") == [
    "FAIL: changed header, mark left set",
    "roots[0].0 at 0x2018: it had 1 reference and 5 bytes of data, and now has 0 references and 5 bytes of data",
    "roots[0].0.0 at 0x2028",
  ]
}

test "data that was forwarded like a reference" {
  var before = sketch(0x1000, "a | a=12345678"), after = sketch(0x2000, "a | a=12345678")
  before.bytes.store_le64(8, 0x1000)
  after.bytes.store_le64(8, 0x2000)
  expect essentials(report_on(before, after)) == [
    "FAIL: data treated as a reference",
    "roots[0] at 0x2000: byte 1 of its data was 0x10, and is now 0x20",
  ]
}
