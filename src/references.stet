// Explains the references that differ, and the live objects that didn't survive.
import ./finding { Fault, Finding }
import ./heap { Heap, Id, Place, Slot }
import ./pairing { Pairing }
import ./paths { Paths }
import ./walk { Walk }

// How the object that a reference leads to compares with the one that it should lead to.
type Likeness =
  | second_copy  // It has the same contents, and no partner.
  | twin         // It has the same contents, but is another object's partner.
  | unlike       // It's a different object, or none at all.

// Names the fault of a broken reference, from whether its object is anywhere in the returned heap,
// whether it still holds what it did before, and what's at the address that it holds.
table fault_for(has_survived: Bool, is_unchanged: Bool, likeness: Likeness, place: Place) -> Fault {
  true  | true  | _            | _                               => :stale
  _     | _     | :second_copy | _                               => :split
  _     | _     | :twin        | _                               => :merged
  true  | false | :unlike      | _                               => :misdirected
  false | _     | :unlike      | :declared                       => :freed
  false | true  | :unlike      | :outside                        => :never_copied
  false | false | :unlike      | :null or :outside or :object(_) => :unlinked
  false | _     | :unlike      | _                               => :overwritten
}

pub fn findings(
  before: Heap,
  after: Heap,
  walked: Walk,
  paths: Paths,
  is_gone: [Bool],
) -> List<Finding> {
  var slots = walked.broken_references()
  slots.sort_by_int(slot => paths.length_of(slot))

  // An object that's gone is reported once, at the nearest broken reference to it.
  var found = List<Finding>(), is_unreported = copy is_gone
  for slot in slots {
    :object(original) = before.target_in(slot) else {
      found.push(Finding { fault: :misdirected, subject: :reference(slot, false) })
      continue
    }

    now = walked.pairing.slot_after(slot)
    place = after.place_of(after.address_in(now))

    // The walk was resumed from this reference, whose object was only damaged.
    if place is :object(survivor) and walked.pairing.forward[original] == survivor { continue }
    if is_gone[original] and not replace(edit is_unreported[original], false) { continue }

    fault = fault_for(
      not is_gone[original],
      before.address_in(slot) == after.address_in(now),
      likeness(before.objects[original].fingerprint, place, after, walked.pairing),
      place,
    )
    found.push(Finding { fault, subject: :reference(slot, is_gone[original]) })
  }

  for id in paths.reached {
    if is_unreported[id] {
      found.push(Finding { fault: :lost_with_holder, subject: :gone(id) })
    }
  }

  found
}

fn likeness(fingerprint: u64, place: Place, after: Heap, pairing: Pairing) -> Likeness {
  :object(found) = place else return :unlike
  if after.objects[found].fingerprint != fingerprint { return :unlike }
  if pairing.backward[found] is none { :second_copy } else { :twin }
}
