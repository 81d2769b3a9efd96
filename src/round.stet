// One round of an exam: hands a heap to the collector, and judges what comes back.
import io
import ./heap { Heap }
import ./image
import ./image_file
import ./judge { Requirements, Verdict }
import ./launch { Collector }
import ./report { Report }
import ./score { Mistake }

pub type Outcome = passed(after: Heap) | failed(Mistake, Report)

// `folder` is an empty one, for the two files.
pub fn play(collector: Collector, folder: Path, before: Heap, required: Requirements) -> Outcome {
  io.save("{folder}/before.img", file_of(before), durable: false)
  match collector.run("{folder}/before.img", "{folder}/after.img") {
    :exited(0) => {}
    :exited(code) => return failure(:crashed, "exited with code {code}")
    :killed(signal) => return failure(:crashed, "was killed by signal {signal}")
    :timed_out => return failure(:timed_out, "took more than {collector.timeout.seconds()} s")
  }

  returned = read_after(folder) catch image.Malformed(why) {
    return :failed(:no_image, :brief(report.malformed_text(why)))
  }

  after = returned else return failure(:no_image, "wrote no image")
  verdict = judge.decide(before, after, required)
  if verdict is :correct(_) { :passed(after) } else { rejection(before, after, verdict) }
}

fn file_of(heap: Heap) -> List<u8> {
  image.encode(heap.image) else panic("a Heap's image is within the format's limits")
}

fn read_after(folder: Path) -> Heap? {
  contents = image_file.read(open_after(folder)) catch io.Error(error) {
    if is_own_trouble(error) { fail error }
    return none
  }

  Heap(image.decode(contents))
}

// A Folder only opens an ordinary file, and not a pipe, a device or a link.
fn open_after(folder: Path) -> io.File { io.Folder.open_to_read(folder).open("after.img") }

// Whether a failure to read says nothing about the file.
fn is_own_trouble(error: io.Error) -> Bool { error.reason is :canceled | :too_many }

fn failure(mistake: Mistake, deed: Str) -> Outcome {
  :failed(mistake, :brief("FAIL: the collector {deed}"))
}

fn rejection(before: Heap, take after: Heap, take verdict: Verdict) -> Outcome {
  if verdict is :roots_changed {
    return :failed(:roots_changed, report.of_verdict(before, after, verdict))
  }

  found = report.of_verdict(before, after, verdict)
  fault = found.first_fault() else panic("a failure always has a finding")
  :failed(:fault(fault), found)
}
