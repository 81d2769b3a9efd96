// Which object after a collection is which object from before it.
import ./heap { Id, Slot }

// `forward` is indexed by the objects from before, and `backward` by those from after. Each is the
// other's inverse, so no object can have two partners.
pub type Pairing { pub readonly forward: List<Id?>, pub readonly backward: List<Id?> }
  claim every original, partner in @forward {
    if partner is some(survivor) {
      survivor < @backward.size and @backward[survivor] is some(back) and back == original
    }
  }
  claim every survivor, partner in @backward {
    if partner is some(original) {
      original < @forward.size and @forward[original] is some(back) and back == survivor
    }
  }

pub fn Pairing.new(before_count: Size, after_count: Size) -> Pairing {
  Pairing {
    forward: List<Id?>.filled(before_count, none),
    backward: List<Id?>.filled(after_count, none),
  }
}

// Returns false, and changes nothing, if either object already has a partner.
pub fn Pairing.add(edit self, original: Id, survivor: Id) -> Bool {
  if @forward[original] is not none or @backward[survivor] is not none { return false }
  @forward[original] = survivor
  @backward[survivor] = original
  true
}

pub fn Pairing.survivor_of(self, original: Id) -> Id {
  @forward[original] else panic("the caller knows that this object is paired")
}

// Returns where a slot from before the collection is now. Its holder has to be paired.
pub fn Pairing.slot_after(self, slot: Slot) -> Slot {
  if slot is :field(holder, index) { :field(@survivor_of(holder), index) } else { slot }
}

test "neither object can be paired twice" {
  var pairing = Pairing(2, 2)
  expect pairing.add(0, 1)
  expect not pairing.add(0, 0) and not pairing.add(1, 1)
  expect pairing.forward == [1, none] and pairing.backward == [none, 0]
}
