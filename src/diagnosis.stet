// Explains a collection that has already failed. Nothing here can change the verdict.
import ./alignment
import ./coverage { Flaw }
import ./finding { Fault, Finding, Subject }
import ./garbage
import ./heap { Heap, Id }
import ./image { word_size }
import ./pairing { Pairing }
import ./paths { Paths }
import ./recovery
import ./references
import ./survey { Survey }
import ./walk { Walk }

pub data Diagnosis {
  after: Heap,  // The returned heap, with the objects that the findings refer to.
  findings: List<Finding>,
  pairing: Pairing,
  paths: Paths,  // In the heap from before.
  garbage_paths: Paths? = none,
}

// For a correct collection that breaks a requirement, where there's nothing to guess.
pub fn of_requirement(
  before: Heap,
  take after: Heap,
  take pairing: Pairing,
  fault: Fault,
  subjects: [Subject],
) -> Diagnosis {
  findings = subjects.map(subject => Finding { fault, subject })
  Diagnosis { after, findings, pairing, paths: Paths.from_roots(before) }
}

pub fn of_walk(before: Heap, take after: Heap, take walked: Walk) -> Diagnosis {
  paths = Paths.from_roots(before)
  surveyed = Survey(before, after, paths.reached, walked)
  if surveyed.offsets is some(offsets) {
    after = after.with_objects(offsets)
    walked = Walk(before, after)
  }

  recovery.resume(before, after, paths.reached, edit walked)

  // The survey finds the survivors that the scan missed, and the recovery those that are cut off.
  misaligned = alignment.findings(
    before,
    after,
    paths,
    survey.broken_references(after, walked) + surveyed.unaligned,
  )

  // A misaligned object would look lost, and its bytes leaked, so nothing else can be trusted.
  if not misaligned.is_empty() {
    return Diagnosis { after, findings: misaligned, pairing: walked.pairing, paths }
  }

  var findings =
    after.flaws.map(flaw => Finding { fault: space_fault(flaw), subject: :space(flaw) })
  for difference in walked.differences {
    match difference {
      :mark(id) => findings.push(Finding { fault: :marked, subject: :mark(id) })
      :contents(id) => {
        fault = contents_fault(before, after, walked.pairing, id)
        findings.push(Finding { fault, subject: :contents(id) })
      }
      :reference(_) => {}  // See below.
    }
  }

  fates = recovery.fates(before, after, paths.reached, walked)
  findings.append(references.findings(before, after, walked, paths, fates.is_gone))

  var garbage_paths: Paths? = none
  if garbage.find(before, after, paths, fates.is_needed) is some(found) {
    findings.append(found.findings)
    garbage_paths = found.paths
  }

  Diagnosis { after, findings, pairing: walked.pairing, paths, garbage_paths }
}

fn space_fault(flaw: Flaw) -> Fault {
  match flaw {
    :gap(_) => :leak
    :overlap(_, first, second) => if first.owner is :object or second.owner is :object {
      :live_overlap
    } else {
      :double_free
    }
  }
}

fn contents_fault(before: Heap, after: Heap, pairing: Pairing, original: Id) -> Fault {
  survivor = pairing.survivor_of(original)
  at = first_changed_byte(before, after, original, survivor) else return :resized
  word_at = at - at % word_size
  was = before.data_of(original).le64(word_at) else return :changed_data
  now = after.data_of(survivor).load_le64(word_at)
  (:object(target), :object(moved)) =
    (before.resolve(was), after.resolve(now)) else return :changed_data

  // Garbage that was copied for the sake of this word has no partner, and nor has its copy.
  is_forwarded = pairing.forward[target] == moved
    or (pairing.forward[target] is none and pairing.backward[moved] is none)
  if is_forwarded { :relocated_data } else { :changed_data }
}

// Returns where the data of two objects that differ first does so, or none if their shapes differ.
pub fn first_changed_byte(before: Heap, after: Heap, original: Id, survivor: Id) -> Size? {
  was = before.data_of(original)
  now = after.data_of(survivor)
  is_same_shape =
    was.size == now.size and before.fields_of(original).size == after.fields_of(survivor).size
  if is_same_shape { was.common_prefix(now).size } else { none }
}
