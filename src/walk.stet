// Walks two heaps together from their roots, breadth first, and pairs the objects that it meets.
//
// The roots and fields are in a fixed order, so there's only one pairing that could be right, and
// no search is needed. The walk notes each difference, and doesn't go past a reference that
// differs.
import ./heap { Heap, Id, Slot, Target }
import ./liveness { is_live }
import ./pairing { Pairing }
import ./traversal { enqueue, enqueue_all, queue_after }

part proofs/walk

// Each case names a place in the heap from before the collection.
pub type Difference = reference(Slot) | contents(Id) | mark(Id)

pub type Walk {
  pub readonly pairing: Pairing,
  pub readonly differences: List<Difference> = [],
  pub readonly met: List<Id> = [],  // The paired objects from before, in the order they were met.
  visited: Size = 0,                // How many of them have been compared with their partners.
}
  claim lists_the_paired(@met, @pairing) and @visited <= @met.size

pub spec fn lists_the_paired(ids: [Id], pairing: Pairing) -> Bool {
  opaque
  traversal.are_distinct(ids) and every id: Id { ids.has(id) == is_paired(pairing, id) }
}

// Whether two references are both null, or lead to partners.
pub spec fn agree(pairing: Pairing, was: Target, now: Target) -> Bool {
  match was {
    :null => now is :null
    :object(original) => now is :object(survivor)
      and original < pairing.forward.size
      and pairing.forward[original] == survivor
    :stray => false
  }
}

pub spec fn all_agree(pairing: Pairing, was: [Target], now: [Target]) -> Bool {
  was.size == now.size and every i in 0..was.size { agree(pairing, was[i], now[i]) }
}

pub spec fn is_intact(before: Heap, after: Heap, pairing: Pairing, original: Id) -> Bool {
  original < min(pairing.forward.size, before.objects.size)
    and pairing.forward[original] is some(survivor)
    and survivor < after.objects.size
    and after.objects[survivor].header.mark == 0
    and before.data_of(original) == after.data_of(survivor)
    and all_agree(pairing, before.fields_of(original), after.fields_of(survivor))
}

// Whether the roots agree and each paired object is intact. Then all that's reachable is paired
// too.
pub spec fn is_faithful(before: Heap, after: Heap, pairing: Pairing) -> Bool {
  all_agree(pairing, before.roots, after.roots) and every original: Id {
    if is_paired(pairing, original) { is_intact(before, after, pairing, original) }
  }
}

// Whether no garbage is paired.
pub spec fn pairs_only_live(before: Heap, pairing: Pairing) -> Bool {
  every original: Id {
    if is_paired(pairing, original) { is_live(before, original) }
  }
}

pub spec fn is_paired(pairing: Pairing, original: Id) -> Bool {
  original < pairing.forward.size and pairing.forward[original] is not none
}

// Whether the walk has made no wrong turn. If any pairing is faithful, the walk has found no
// difference, and only that pairing's pairs.
pub spec fn is_on_course(before: Heap, after: Heap, walk: Walk) -> Bool {
  every right: Pairing {
    if is_faithful(before, after, right) {
      walk.differences.is_empty() and is_part_of(walk.pairing, right)
    }
  }
}

pub spec fn is_part_of(partial: Pairing, whole: Pairing) -> Bool {
  every original: Id {
    if is_paired(partial, original) {
      is_paired(whole, original) and whole.forward[original] == partial.forward[original]
    }
  }
}

pub fn Walk.new(before: Heap, after: Heap) -> Walk {
  require before.roots.size == after.roots.size
  claim result.pairing.backward.size == after.objects.size
  claim if result.differences.is_empty() { is_faithful(before, after, result.pairing) }
  claim pairs_only_live(before, result.pairing)
  claim is_on_course(before, after, result)
  claim if result.differences.is_empty() { result.met == traversal.breadth_first(before) }

  var walk = Walk { pairing: Pairing(before.objects.size, after.objects.size) }
  spec start = walk
  proof liveness.roots_are_live(before)
  for index, was in before.roots {
    invariant continues(start, walk) and walk.visited == 0
    invariant are_live(before, walk.met)
    invariant if walk.differences.is_empty() { walk.met == enqueue_all([], before.roots[..index]) }
    invariant is_on_course(before, after, walk)
    invariant if walk.differences.is_empty() {
      every i in 0..index { agree(walk.pairing, before.roots[i], after.roots[i]) }
    }

    if not walk.follow(before, after, was, after.roots[index]) {
      walk.differences.push(:reference(:root(u32(index))))
    }
  }

  walk.finish(before, after)
  proof if walk.differences.is_empty() {
    pigeonhole_in_range(walk.met, id => id, 0, before.objects.size)
    traversal.stays_caught_up(before, walk.met.size, before.objects.size)
  }

  walk
}

pub fn Walk.broken_references(self) -> List<Slot> {
  @differences.filter_map(each => if each is :reference(slot) { slot } else { none })
}

// Pairs two objects that no good reference leads to, and walks on from them. It does nothing if
// either has a partner already.
pub fn Walk.resume_from(edit self, before: Heap, after: Heap, original: Id, survivor: Id) {
  if @meet(original, survivor) { @finish(before, after) }
}

// Returns whether the references agree, once their objects have been paired if they can be.
fn Walk.follow(edit self, before: Heap, after: Heap, was: Target, now: Target) -> Bool {
  claim continues(old self, self) and @visited == old @visited
  claim if result { agree(@pairing, was, now) }
  claim @met == old @met or (was is :object(id) and @met == old @met + [id])
  claim if result { @met == enqueue(old @met, was) }
  claim every right: Pairing {
    if is_faithful(before, after, right)
        and is_part_of(old @pairing, right)
        and agree(right, was, now) {
      result and is_part_of(@pairing, right)
    }
  }

  if was is :null { return now is :null }
  (:object(original), :object(survivor)) = (was, now) else return false
  if @pairing.forward[original] is some(partner) { return partner == survivor }

  proof if original < before.objects.size and survivor < after.objects.size {
    heap.copies_share_a_fingerprint(before, after, original, survivor)
  }

  // A bad reference can land on some other object, and pairing with that would mislead the rest of
  // the walk. Comparing fingerprints takes the same time however large the objects are.
  before.objects[original].fingerprint == after.objects[survivor].fingerprint
    and @meet(original, survivor)
}

fn Walk.meet(edit self, original: Id, survivor: Id) -> Bool {
  is_new = @pairing.add(original, survivor)
  if is_new { @met.push(original) }
  is_new
}

fn Walk.finish(edit self, before: Heap, after: Heap) {
  claim continues(old self, self) and @visited == @met.size
  claim if @differences.is_empty() and old @met == queue_after(before, old @visited) {
    @met == queue_after(before, @visited)
  }

  claim if is_on_course(before, after, old self) { is_on_course(before, after, self) }
  claim if are_live(before, old @met) { are_live(before, @met) }
  claim if @differences.is_empty() {
    every i in old @visited..@met.size { is_intact(before, after, @pairing, @met[i]) }
  }

  while @visited < @met.size {
    decreases @pairing.forward.size - @visited
    invariant if @differences.is_empty() and old @met == queue_after(before, old @visited) {
      @met == queue_after(before, @visited)
    }

    invariant if is_on_course(before, after, old self) { is_on_course(before, after, self) }
    invariant if are_live(before, old @met) { are_live(before, @met) }
    invariant if @differences.is_empty() {
      every i in old @visited..min(@visited, @met.size) {
        is_intact(before, after, @pairing, @met[i])
      }
    }

    proof pigeonhole_in_range(@met, id => id, 0, @pairing.forward.size)
    @visit(before, after, @met[@visited])
    @visited += 1
  }
}

fn Walk.visit(edit self, before: Heap, after: Heap, original: Id) {
  claim continues(old self, self) and @visited == old @visited
  claim if @differences.is_empty() { is_intact(before, after, @pairing, original) }
  claim if @differences.is_empty() {
    @met == enqueue_all(old @met, traversal.fields(before, original))
  }

  claim if is_on_course(before, after, old self) { is_on_course(before, after, self) }
  claim if is_live(before, original) and are_live(before, old @met) { are_live(before, @met) }

  survivor = @pairing.survivor_of(original)
  old_fields = before.fields_of(original)
  new_fields = after.fields_of(survivor)
  if after.objects[survivor].header.mark != 0 { @differences.push(:mark(original)) }
  if old_fields.size != new_fields.size or before.data_of(original) != after.data_of(survivor) {
    @differences.push(:contents(original))
  }

  if old_fields.size != new_fields.size { return }
  proof if is_live(before, original) { liveness.fields_are_live(before, original) }
  for index, was in old_fields {
    invariant if @differences.is_empty() { @met == enqueue_all(old @met, old_fields[..index]) }
    invariant if is_on_course(before, after, old self) { is_on_course(before, after, self) }
    invariant if is_live(before, original) and are_live(before, old @met) { are_live(before, @met) }
    invariant if @differences.is_empty() {
      every i in 0..index { agree(@pairing, old_fields[i], new_fields[i]) }
    }

    if not @follow(before, after, was, new_fields[index]) {
      @differences.push(:reference(:field(original, u16(index))))
    }
  }
}
