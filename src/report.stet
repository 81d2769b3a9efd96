// Puts a verdict into words.
import ./coverage { Block, Flaw, Owner }
import ./diagnosis { Diagnosis }
import ./finding { Fault, Finding, Subject }
import ./heap { Heap, Id, Slot }
import ./image { Range, hex }
import ./judge { Verdict }
import ./order { Order }
import ./paths { Paths }

// How much to print. None means that there's no limit.
pub data Detail { findings_per_fault: Int? = 3, runs_per_path: Int? = 24 }

// Everything that a finding's words can refer to.
type Case { before: read Heap, diagnosis: read Diagnosis, detail: Detail }

// A diagnosis is only put into words when it's written, since they can be far longer than it is.
pub type Report = brief(Text) | diagnosed(Diagnosis, broken_order: Order?)

pub fn write<E>(
  before: Heap,
  take after: Heap,
  take verdict: Verdict,
  detail: Detail,
  print: fn(Str) fails E,
) {
  of_verdict(before, after, verdict).write(before, detail, print)
}

pub fn of_verdict(before: Heap, take after: Heap, take verdict: Verdict) -> Report {
  match take verdict {
    :correct(_) => :brief(pass_text(before, after))
    :roots_changed => :brief(roots_text(before.roots.size, after.roots.size))
    :incorrect(walked) => :diagnosed(diagnosis.of_walk(before, after, walked), none)
    :size_changed(pairing) => {
      found = diagnosis.of_requirement(before, after, pairing, :size_changed, [:heap_size])
      :diagnosed(found, none)
    }
    :overpadded(pairing, stretches) => {
      subjects = stretches.map(each => Subject.padding(each))
      found = diagnosis.of_requirement(before, after, pairing, :overpadded, subjects)
      :diagnosed(found, none)
    }
    :misordered(order, pairing, misplaced) => {
      subjects = misplaced.map(each => Subject.position(each))
      found = diagnosis.of_requirement(before, after, pairing, :misordered, subjects)
      :diagnosed(found, order)
    }
  }
}

pub fn Report.write<E>(self, before: Heap, detail: Detail, print: fn(Str) fails E) {
  match self {
    :brief(text) => print(text)
    :diagnosed(found, broken_order) => {
      Case { before, diagnosis: found, detail }.write(print)
      if broken_order is some(order) { print("\nIn this exercise, {order.rule}.") }
    }
  }
}

pub fn Report.first_fault(self) -> Fault? {
  if self is :diagnosed(found, _) {
    found.findings.min_by(finding => Int(finding.fault))?.fault
  } else {
    none
  }
}

pub fn malformed_text(why: image.Malformed) -> Text {
  "FAIL: the returned file isn't a heap image: {why}"
}

fn pass_text(before: Heap, after: Heap) -> Text {
  survivors =
    "{after.objects.size.with_commas()} of {before.objects.size.with_noun("object")} survived"
  live = owned_by(after, :object).with_noun("byte")
  free = owned_by(after, :free).with_commas()
  padding = owned_by(after, :padding).with_commas()
  "PASS: {survivors}, leaving {live} live, {free} free and {padding} of padding"
}

fn roots_text(had: Size, returned: Size) -> Text {
  verb = if had == 1 { "was" } else { "were" }
  mistake = if returned < had {
    "Null or repeated roots were dropped"
  } else {
    "A work list was written out with the roots"
  }

  """
    FAIL: there {verb} {had.with_noun("root")}, but {returned.with_commas()} came back
    Likely mistake: {mistake}. Each root has to keep its place.
    """
}

fn owned_by(heap: Heap, owner: Owner) -> Int {
  heap.blocks.sum(block => if block.owner == owner { Int(block.range.size) } else { 0 })
}

fn Case.after(self) -> read Heap { @diagnosis.after }

fn Case.write<E>(self, print: fn(Str) fails E) {
  var counts = List.filled(Fault.all.size, 0)
  for finding in @diagnosis.findings { counts[Int(finding.fault)] += 1 }
  faults = Fault.all.filter(fault => counts[Int(fault)] > 0)
  print("FAIL: {faults.map(fault => fault.title).join(", ")}")

  for fault in faults {
    count = counts[Int(fault)]
    print("\n{fault.title} ({count.with_commas()})")
    print("  Likely mistake: {fault.mistake}")
    var shown = 0
    for finding in @diagnosis.findings {
      if shown == @detail.findings_per_fault { break }
      if finding.fault != fault { continue }
      print("  - {@finding_text(finding)}")
      shown += 1
    }

    if shown < count {
      print("  and {(count - shown).with_commas()} more, which --all lists")
    }
  }
}

fn Case.finding_text(self, finding: Finding) -> Text {
  match finding.subject {
    :reference(slot, is_gone) => @reference_text(slot, is_gone, finding.fault)
    :misaligned(reference) => {
      path = @diagnosis.paths.to_slot(@before, reference.slot, @detail.runs_per_path)
      "{path} at {hex(reference.address)}"
    }
    :gone(id) => "{@path(id)}, which was at {hex(@before.address_of(id))}"
    :leftover(id) => @leftover_text(id)
    :pinned(id) => {
      path = @garbage_paths().to_object(@before, id, @detail.runs_per_path)
      "{path}, which was at {hex(@before.address_of(id))}"
    }
    :spare_copy(original, spare) =>
      "{hex(@after().address_of(spare))} is a copy of {@path(original)} that no root leads to"
    :contents(id) => "{@located(id)}: {@change_text(id)}"
    :mark(id) => @located(id)
    :space(flaw) => @flaw_text(flaw)
    :heap_size => {
      had = @before.image.bytes.size.with_noun("byte")
      "it had {had}, and now has {@after().image.bytes.size.with_commas()}"
    }
    :padding(stretch) => @range_text(stretch)
    :position(:moved(id)) => "{@located(id)} was at {hex(@before.address_of(id))}"
    :position(:early(id, other)) => "{@located(id)} should come after {@located(other)}"
  }
}

fn Case.path(self, original: Id) -> Text {
  @diagnosis.paths.to_object(@before, original, @detail.runs_per_path)
}

// A paired object's path and its new address.
fn Case.located(self, original: Id) -> Text {
  "{@path(original)} at {hex(@after().address_of(@diagnosis.pairing.survivor_of(original)))}"
}

fn Case.reference_text(self, slot: Slot, is_gone: Bool, fault: Fault) -> Text {
  path = @diagnosis.paths.to_slot(@before, slot, @detail.runs_per_path)
  address = @after().address_in(@diagnosis.pairing.slot_after(slot))
  verb = if address == @before.address_in(slot) { "still holds" } else { "holds" }
  place = if fault is :split { "a second copy" } else { @place_text(address) }
  actual = if address == image.null { "is null" } else { "{verb} {hex(address)}, {place}" }
  :object(original) = @before.target_in(slot) else return "{path} should be null, but {actual}"

  is_shortest = @diagnosis.paths.ends_with(original, slot)
  object = if is_shortest { "its object" } else { "the object {@path(original)}" }
  whereabouts = if @diagnosis.pairing.forward[original] is some(survivor) {
    "is now at {hex(@after().address_of(survivor))}"
  } else if is_gone {
    "is gone"
  } else {
    "seems to have survived elsewhere"
  }

  "{path} {actual}, but {object} {whereabouts}"
}

fn Case.place_text(self, address: u64) -> Text {
  match @after().place_of(address) {
    :null | :outside => "outside the heap"
    :object(id) => @survivor_text(id)
    :inside(id, distance) => "{distance.with_noun("byte")} into {@survivor_text(id)}"
    :declared => "in free space or padding"
    :unowned => "where there's no object"
  }
}

fn Case.garbage_paths(self) -> read Paths {
  @diagnosis.garbage_paths else panic("garbage is always found with its paths")
}

fn Case.leftover_text(self, id: Id) -> Text {
  path = @garbage_paths().to_object(@after(), id, @detail.runs_per_path)
  if @garbage_paths().is_head(id) {
    "{path}, which no root leads to"
  } else {
    "{path} at {hex(@after().address_of(id))}"
  }
}

fn Case.change_text(self, original: Id) -> Text {
  survivor = @diagnosis.pairing.survivor_of(original)
  if diagnosis.first_changed_byte(@before, @after(), original, survivor) is some(at) {
    was = hex(@before.data_of(original)[at])
    "byte {at} of its data was {was}, and is now {hex(@after().data_of(survivor)[at])}"
  } else {
    was = @before.objects[original].header.shape_text()
    "it had {was}, and now has {@after().objects[survivor].header.shape_text()}"
  }
}

fn Case.flaw_text(self, flaw: Flaw) -> Text {
  match flaw {
    :gap(range) => @range_text(range)
    :overlap(range, first, second) =>
      "{@range_text(range)}, in both {@block_text(first)} and {@block_text(second)}"
  }
}

fn Case.range_text(self, range: Range) -> Text {
  "{Int(range.size).with_noun("byte")} at {hex(@after().address_at(range.start))}"
}

fn Case.block_text(self, block: Block) -> Text {
  address = @after().address_at(block.range.start)
  if block.owner is :object and @after().resolve(address) is :object(id) {
    "{@survivor_text(id)} at {hex(address)}"
  } else {
    "the {block.owner.name} range at {hex(address)}"
  }
}

// Names an object in the returned heap, by its path if it has a partner.
fn Case.survivor_text(self, survivor: Id) -> Text {
  if @diagnosis.pairing.backward[survivor] is some(original) {
    "the object {@path(original)}"
  } else {
    "an unmatched object"
  }
}
