// One round of an exam: hands a heap to the collector, and judges what comes back.
import file_details
import io
import ./heap { Heap }
import ./image
import ./image_file
import ./judge { Requirements, Verdict }
import ./launch { Collector }
import ./pairing { Pairing }
import ./report { Report }
import ./score { Mistake }

pub type Outcome = passed(after: Heap) | failed(Mistake, Report)

const after_name = "after.img"

fn before_path(folder: Path) -> Path { "{folder}/before.img" }

fn after_path(folder: Path) -> Path { "{folder}/{after_name}" }

// Whether `check` would pass this collection.
pub spec fn passes(before: Heap, after: Heap, required: Requirements) -> Bool {
  heap.is_scanned(after)
    and any pairing: Pairing { judge.is_solution(before, after, pairing, required) }
}

// `folder` is an empty one, for the two files.
pub fn play(collector: Collector, folder: Path, before: Heap, required: Requirements) -> Outcome {
  proved require heap.is_scanned(before)

  // The collector runs once, after it's been given this heap.
  claim launch.Collector.run.calls.size <= 1
  claim before launch.Collector.run(student, input, _) {
    student == collector and any io.save(path, file, _) returned _ {
      path == input and image.holds(file, before.image)
    }
  }

  claim if succeeds and result is :passed(after) {
    launch.Collector.run returned :exited(0)
      and (any image_file.read(_) returned file { image.holds(file, after.image) })
      and passes(before, after, required)
  }

  io.save(before_path(folder), file_of(before), durable: false)
  ending = collector.run(before_path(folder), after_path(folder))
  unlock(folder) catch _ {}  // If it then can't be removed, that's logged.
  match ending {
    :exited(0) => {}
    :exited(code) => return failure(:crashed, "exited with code {code}")
    :killed(signal) => return failure(:crashed, "was killed by signal {signal}")
    :timed_out => return failure(:timed_out, "took more than {collector.timeout.seconds()} s")
  }

  returned = read_after(folder) catch image.Malformed(why) {
    return :failed(:no_image, :brief(report.malformed_text(why)))
  }

  after = returned else return failure(:no_image, "wrote no image")
  verdict = judge.decide(before, after, required)
  if verdict is :correct(_) { :passed(after) } else { rejection(before, after, verdict) }
}

fn file_of(heap: Heap) -> List<u8> {
  image.encode(heap.image) else panic("a Heap's image is within the format's limits")
}

// Undoes what would keep the folder from being removed: a link in its place, or lost permissions.
fn unlock(folder: Path) {
  if not is_folder(folder) { return io.remove(folder, durable: false) }
  file_details.chmod(folder, 0o700)
  opened = io.Folder.open_to_edit(folder)
  _ = opened.walk(enter: below => {
    file_details.set_metadata(opened, below, mode: 0o700)
    true
  })
}

fn is_folder(path: Path) -> Bool { file_details.metadata(path, follow: false)?.kind == :folder }

fn read_after(folder: Path) -> Heap? {
  claim if succeeds and result is some(after) {
    heap.is_scanned(after)
      and any image_file.read(_) returned file { image.holds(file, after.image) }
  }

  contents = image_file.read(open_after(folder)) catch io.Error(error) {
    if is_own_trouble(error) { fail error }
    return none
  }

  Heap(image.decode(contents))
}

// A Folder only opens an ordinary file, and not a pipe, a device or a link.
fn open_after(folder: Path) -> io.File { io.Folder.open_to_read(folder).open(after_name) }

// Whether a failure to read says nothing about the file.
fn is_own_trouble(error: io.Error) -> Bool { error.reason is :canceled | :too_many }

fn failure(mistake: Mistake, deed: Str) -> Outcome {
  :failed(mistake, :brief("FAIL: the collector {deed}"))
}

fn rejection(before: Heap, take after: Heap, take verdict: Verdict) -> Outcome {
  claim result is :failed(_, _)

  if verdict is :roots_changed {
    return :failed(:roots_changed, report.of_verdict(before, after, verdict))
  }

  found = report.of_verdict(before, after, verdict)
  fault = found.first_fault() else panic("a failure always has a finding")
  :failed(:fault(fault), found)
}

// Saves the images of the round that was played in `folder`.
pub fn keep(folder: Path, before: Heap, kept: Path, number: Int) {
  kept_before: Path = "{kept}/{number}-before.img"
  kept_after: Path = "{kept}/{number}-after.img"
  remove_file(kept_before)
  remove_file(kept_after)
  io.save(kept_before, file_of(before))

  returned = open_after(folder) catch error {
    if is_own_trouble(error) { fail error }
    return
  }

  // A runaway collector's file can be vast, so it's moved if it can be. But one that has a second
  // name could still change.
  if file_details.metadata_of(returned).links > 1 { return copy_sparsely(returned, kept_after) }
  io.rename(after_path(folder), kept_after, durable: false) catch _ {
    copy_sparsely(returned, kept_after)
  }
}

fn remove_file(path: Path) {
  if is_folder(path) { fail io.error(path, :is_folder) }
  io.remove(path)
}

// A collector that seeks to an address leaves a hole of gigabytes, which mustn't fill the disk.
fn copy_sparsely(from: io.File, to: Path) {
  target = io.create_new(to, replacing: none)
  var size = 0
  from.read_with(chunk => {
    if chunk.any(byte => byte != 0) { target.write_at(size, chunk) }
    size += chunk.size
  })

  target.resize(size)
  target.close()
}
