// The command line.
import cli
import io
import system
import ./generate { Recipe }
import ./heap { Heap }
import ./image
import ./image_file
import ./judge { Requirements }
import ./layout
import ./listing
import ./order { Order }
import ./report { Detail }

// Judges a garbage collector by its heap images from before and after a collection.
type Command =
  | generate(out: cli.File, Recipe)  // write an awkward heap for a collector to collect
  | check(before: cli.File, after: cli.File, CheckOptions)  // judge a collection
  | show(image: cli.File)  // list what's in an image

data CheckOptions {
  same_size: Bool,    // require the heap to keep its size
  max_padding: u32?,  // allow no stretch of padding longer than N bytes
  order: Order?,      // require the survivors to be in this order
  all: Bool,          // list every finding, and not just the first three of each kind
  full_paths: Bool,   // never leave out the start of a long path
}

Command is cli.Cli
CheckOptions is cli.Cli { order as "--order" }

// A reason that the command couldn't do its job, as opposed to a verdict.
data Trouble { message: Text }

const exit_failed: u8 = 1
const exit_trouble: u8 = 2

fn read_file(path: Path) -> List<u8> {
  claim before io.open(opened) { opened == path }
  claim if succeeds {
    (any io.File.read_all(_, _) returned contents { contents == result })
      or any io.Reader.read_all(_, _) returned contents { contents == result }
  }

  file = io.open(path)
  image_file.read(file)
}

fn read_heap(file: cli.File) -> Heap {
  claim if succeeds { heap.is_scanned(result) }
  claim if succeeds {
    any read_file(path) returned contents {
      path == file.path() and image.holds(contents, result.image)
    }
  }

  Heap(image.decode(read_file(file.path())))
}

fn write_exercise(out: cli.File, recipe: Recipe) -> u8 {
  exercise = generate.heap(recipe.shape, recipe.objects, recipe.seed)
  file = image.encode(exercise) else panic("ObjectCount keeps the heap within the format's limits")
  io.save_or_print(out.path(), add => add(file))
  0
}

fn read_exercise(file: cli.File) -> Heap {
  // Nothing is judged against an unsound exercise, or against any other than this file's.
  claim if succeeds {
    heap.is_scanned(result)
      and layout.is_exercise(result.image, heap.offsets_of(result.objects))
      and any read_heap(given) returned found {
        identical(given, file) and identical(found, result)
      }
  }

  before = read_heap(file) catch image.Malformed(why) {
    fail Trouble { message: "{file.text()} isn't a heap image: {why}" }
  }

  judge.check_exercise(before) catch why {
    fail Trouble { message: "{file.text()} can't start an exercise: {why.message}" }
  }

  before
}

fn check(before_file: cli.File, after_file: cli.File, options: CheckOptions) -> u8 {
  // It judges the two files, the right way round, by the requirements that were asked for.
  claim before judge.decide(was, now, required) {
    required.same_size == options.same_size
      and required.max_padding == options.max_padding
      and required.order == options.order
      and (any read_exercise(file) returned found {
        identical(file, before_file) and identical(found, was)
      })
      and any read_heap(file) returned found {
        identical(file, after_file) and identical(found, now)
      }
  }

  // A marker's script can go by the exit code.
  claim if succeeds {
    result == if judge.decide returned :correct(_) { 0 } else { 1 }
  }

  before = read_exercise(before_file)

  // The collector wrote this one, so if it's malformed, that's a verdict.
  after = read_heap(after_file) catch image.Malformed(why) {
    Console.print(report.malformed_text(why))
    return exit_failed
  }

  // This is what decide requires. Without these steps, it takes the prover a long search.
  prove heap.is_scanned(before)
  prove heap.is_scanned(after)

  var detail = Detail {}
  if options.all { detail.findings_per_fault = none }
  if options.full_paths { detail.runs_per_path = none }

  requirements = Requirements {
    same_size: options.same_size,
    max_padding: options.max_padding,
    order: options.order,
  }

  verdict = judge.decide(before, after, requirements)
  exit_code = if verdict is :correct(_) { 0 } else { exit_failed }
  report.write(before, after, verdict, detail, line => Console.print(line))
  exit_code
}

fn show(file: cli.File) -> u8 {
  found = read_heap(file) catch image.Malformed(why) {
    fail Trouble { message: "{file.text()} isn't a heap image: {why}" }
  }

  listing.write(found, line => Console.print(line))
  0
}

fn run(command: Command) -> u8 {
  exit_code = match command {
    :generate(out, recipe) => write_exercise(out, recipe)
    :check(before, after, options) => check(before, after, options)
    :show(file) => show(file)
  }

  // A print doesn't say if it's lost, but a flush does.
  if Stdout.flush() is :failed(reason) { fail io.error("standard output", reason) }
  exit_code
}

fn main() -> u8 {
  command = cli.read<Command>("heapjudge") catch e { return cli.report(e) }
  run(command) catch e {
    match e {
      Trouble(trouble) =>
        io.report(exit_trouble, "heapjudge: {system.unquoted_line(trouble.message)}")
      io.Error(error) => io.report(exit_trouble, "heapjudge: {error}")
    }
  }
}
