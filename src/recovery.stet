// Carries a walk on past its broken references, by recognizing objects from their contents. Without
// this, one bad reference would make everything behind it look both lost and leaked.
//
// These are guesses, so they're only used to explain a failure.
import ./heap { Heap, Id, Object, Slot }
import ./pairing { Pairing }
import ./walk { Walk }

// The objects that have one fingerprint from before the collection, as the walk first left them.
type Lookalikes {
  unpaired_originals: u32 = 0,
  unpaired_survivor: Id? = none,
  // How many more there are now than were live. It's negative if some are missing.
  surplus: i32 = 0,
}

// `live` has the objects from before that the roots lead to, nearest first.
pub fn resume(before: Heap, after: Heap, live: [Id], edit walked: Walk) {
  if walked.met.size == live.size { return }
  groups = group_lookalikes(before, after, live, walked.pairing)
  resume_at_differences(before, after, groups, 0, edit walked)

  // This finds the objects that outlived a lost holder.
  for original in live {
    if walked.pairing.forward[original] is none
        and only_copy(groups, before.objects[original].fingerprint) is some(survivor) {
      first_new = walked.differences.size
      walked.resume_from(before, after, original, survivor)
      resume_at_differences(before, after, groups, first_new, edit walked)
    }
  }
}

// Each new pair is walked in turn, and may add more differences.
fn resume_at_differences(
  before: Heap,
  after: Heap,
  groups: Map<u64, Lookalikes>,
  first: Size,
  edit walked: Walk,
) {
  var next = first
  while next < walked.differences.size {
    difference = walked.differences[next]
    next += 1
    :reference(slot) = difference else continue
    :object(original) = before.target_in(slot) else continue
    wanted = before.objects[original]
    found = only_copy(groups, wanted.fingerprint)
      else damaged_copy(groups, wanted, after, walked.pairing.slot_after(slot))
    if found is some(survivor) { walked.resume_from(before, after, original, survivor) }
  }
}

fn group_lookalikes(
  before: Heap,
  after: Heap,
  live: [Id],
  pairing: Pairing,
) -> Map<u64, Lookalikes> {
  var is_live = List.filled(before.objects.size, false)
  for id in live { is_live[id] = true }

  var groups = Map<u64, Lookalikes>()
  for id, object in before.objects {
    edit group = groups.get_or_insert(object.fingerprint, Lookalikes {})
    if pairing.forward[id] is none {
      group.unpaired_originals += 1
      if is_live[id] { group.surplus -= 1 }
    }
  }

  for id, object in after.objects {
    if pairing.backward[id] is none and edit groups.get(object.fingerprint) is some(group) {
      group.unpaired_survivor = Id(id)
      group.surplus += 1
    }
  }

  groups
}

// Twins are never guessed at, since a wrong guess would lead to findings that aren't true.
fn only_copy(groups: Map<u64, Lookalikes>, fingerprint: u64) -> Id? {
  group = try groups.get(fingerprint)
  if group.unpaired_originals == 1 { group.unpaired_survivor } else { none }
}

// What a reference leads to is probably its own object, but damaged, if it's like none from before.
// It's also that if it has the right shape, and is one too many of its kind while the wanted kind
// is one short.
fn damaged_copy(groups: Map<u64, Lookalikes>, wanted: Object, after: Heap, slot: Slot) -> Id? {
  :object(id) = after.target_in(slot) else return none
  found = after.objects[id]
  kind = groups.get(found.fingerprint) else return id
  is_damaged = found.header.has_shape_of(wanted.header)
    and kind.surplus > 0
    and groups[wanted.fingerprint].surplus < 0
  if is_damaged { id } else { none }
}

// What became of each object that's still unpaired. Among twins, only their number is known.
pub data Fates {
  // For each object from before, whether it was live and nothing like it is left.
  is_gone: List<Bool>,
  is_needed: List<Bool>,  // For each from after, whether it seems to be the copy of a live one.
}

pub fn fates(before: Heap, after: Heap, live: [Id], walked: Walk) -> Fates {
  pairing = walked.pairing
  missing = live.filter(id => pairing.forward[id] is none)
  var unmatched = Map<u64, Int>()
  for id in missing { unmatched.increment(before.objects[id].fingerprint) }

  is_needed = List.filled_by(after.objects.size, id => {
    pairing.backward[id] is not none or take_one(edit unmatched, after.objects[id].fingerprint)
  })

  // If too few of some twins are left, the first taken to be gone are those that a broken reference
  // should lead to, since their loss explains it. After them come the furthest from the roots.
  suspects = walked.broken_references().filter_map(slot => {
    :object(id) = before.target_in(slot) else return none
    if pairing.forward[id] is none { id } else { none }
  })

  var is_gone = List.filled(before.objects.size, false)
  for id in suspects + missing.reversed() {
    if not is_gone[id] {
      is_gone[id] = take_one(edit unmatched, before.objects[id].fingerprint)
    }
  }

  Fates { is_gone, is_needed }
}

// Returns false if there are none left.
pub fn take_one(edit counts: Map<u64, Int>, fingerprint: u64) -> Bool {
  edit count = counts.get(fingerprint) else return false
  if count == 0 { return false }
  count -= 1
  true
}
