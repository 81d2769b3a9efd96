import ./heap { Heap }
import ./judge
import ./report { Detail }
import ./sketch { sketch }

// Words of data that give two different objects one fingerprint. Each pair took a birthday search
// of some 2^32 hashes. The second is for an object with no references and an object with one.
const same_shape: [u64; 2] = [0xE56A_509D_12EF_DB12, 0x0F03_FC45_F02A_8500]
const other_shape: [u64; 2] = [0xA7A7_2470_25AA_110C, 0x41CC_C4E5_761E_D42B]

// In these sketches, the data "#0" stands for the first word, and so on.
fn heap_of(words: [u64], text: Str) -> Heap {
  var image = sketch(0x1000, text.replace("#", "word_no"))
  for number, word in words {
    image.bytes = image.bytes.replace("word_no{number}", word.le_bytes())
  }

  Heap(image)
}

fn verdict(words: [u64], before: Str, after: Str) -> Text {
  (was, now) = (heap_of(words, before), heap_of(words, after))
  var lines = List<Text>()
  report.write(was, now, judge.decide(was, now), Detail {}, line => lines.push(line))
  lines[0]
}

test "the pairs do collide" {
  first = heap_of(same_shape, "| a=#0 b=#1").objects
  second = heap_of(other_shape, "| a=#0 b=#1>-").objects
  expect first[0].fingerprint == first[1].fingerprint
  expect second[0].fingerprint == second[1].fingerprint
}

test "an object can't stand in for another that has its fingerprint" {
  before = "a b | a=#0 b=#1"
  expect verdict(same_shape, before, "a b | b=#1 a=#0").starts_with("PASS")
  expect verdict(same_shape, before, "b a | a=#0 b=#1") == "FAIL: changed data"
  expect verdict(same_shape, before, "a b | a=#0 b=#0") == "FAIL: changed data"
  expect verdict(same_shape, before, "a a | a=#0").starts_with("FAIL")
  expect verdict(same_shape, "a | a=#0 b=#1", "a | a=#0 b=#1") == "FAIL: leftover garbage"
}

test "nor can one with another number of references" {
  expect verdict(other_shape, "a | a=#0", "a | a=#1>a") == "FAIL: changed header"
  expect verdict(other_shape, "a | a=#1>b b", "a | a=#0")
    == "FAIL: changed header, lost object (behind another)"
}

// With a hash that only multiplies and shifts, the second word's change can cancel the first's.
test "objects that differ in a few chosen bits aren't called copies" {
  words: [u64; 3] = [0, 0x8000_0000_0000_0000, 0x8000_0000_8000_0000]
  expect verdict(words, "a a | a=#0#0 b=#1#2", "a b | a=#0#0 b=#1#2") == "FAIL: wrong reference"
  expect verdict(words, "a b | a=#0#0 b=#1#2", "a a | a=#0#0") == "FAIL: lost object (unlinked)"
  expect verdict(words, "a | a=#0#0", "a | a=#0#0 b=#1#2") == "FAIL: leftover garbage"
}
