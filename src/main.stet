// The command line.
import cli
import io
import sockets
import system
import ./base { Base, default_base }
import ./exam { Exam }
import ./generate { Recipe }
import ./heap { Heap }
import ./image
import ./image_file
import ./judge { Requirements }
import ./launch { Collector }
import ./layout
import ./listing
import ./order { Order }
import ./report { Detail }
import ./syllabus

// Judges a garbage collector by its heap images from before and after a collection.
type Command =
  | generate(out: cli.File, Recipe)  // write an awkward heap for a collector to collect
  | check(before: cli.File, after: cli.File, CheckOptions)  // judge a collection
  // run a collector on many heaps
  | exam(collector: Text, args: cli.Rest, ExamOptions, CheckOptions)
  | show(image: cli.File)  // list what's in an image

data CheckOptions {
  same_size: Bool,    // require the heap to keep its size
  max_padding: u32?,  // allow no stretch of padding longer than N bytes
  order: Order?,      // require the survivors to be in this order
  all: Bool,          // list every finding, and not just the first three of each kind
  full_paths: Bool,   // never leave out the start of a long path
}

data ExamOptions {
  max_objects: generate.ObjectCount = 100_000,  // use no heap with more than N objects
  seeds: syllabus.SeedCount = 3,                // how many heaps of each size and shape
  base: Base = default_base,                    // where each heap starts
  rounds: exam.RoundCount = 1,                  // collect each heap N times over
  timeout: Seconds = 10,                        // allow each round N seconds
  keep: cli.File?,                              // save the images for each report in this folder
}

type Seconds = Int where 1 <= it <= 86_400

Command is cli.Cli
ExamOptions is cli.Cli { base as "--base ADDRESS", keep as "--keep DIR" }
CheckOptions is cli.Cli { order as "--order" }

// A reason that the command couldn't do its job, as opposed to a verdict.
data Trouble { message: Text }

const exit_failed: u8 = 1
const exit_trouble: u8 = 2

fn read_file(path: Path) -> List<u8> {
  claim before io.open(opened) { opened == path }
  claim if succeeds {
    (any io.File.read_all(_, _) returned contents { contents == result })
      or any io.Reader.read_all(_, _) returned contents { contents == result }
  }

  file = io.open(path)
  image_file.read(file)
}

fn read_heap(file: cli.File) -> Heap {
  claim if succeeds { heap.is_scanned(result) }
  claim if succeeds {
    any read_file(path) returned contents {
      path == file.path() and image.holds(contents, result.image)
    }
  }

  Heap(image.decode(read_file(file.path())))
}

fn write_exercise(out: cli.File, recipe: Recipe) -> u8 {
  exercise = generate.heap(recipe.shape, recipe.objects, recipe.seed, recipe.base)
  file = image.encode(exercise) else panic("ObjectCount keeps the heap within the format's limits")
  io.save_or_print(out.path(), add => add(file))
  0
}

fn read_exercise(file: cli.File) -> Heap {
  // Nothing is judged against an unsound exercise, or against any other than this file's.
  claim if succeeds {
    heap.is_scanned(result)
      and layout.is_exercise(result.image, heap.offsets_of(result.objects))
      and any read_heap(given) returned found {
        identical(given, file) and identical(found, result)
      }
  }

  before = read_heap(file) catch image.Malformed(why) {
    fail Trouble { message: "{file.text()} isn't a heap image: {why}" }
  }

  judge.check_exercise(before) catch why {
    fail Trouble { message: "{file.text()} can't start an exercise: {why.message}" }
  }

  before
}

fn CheckOptions.requirements(self) -> Requirements {
  Requirements { same_size: @same_size, max_padding: @max_padding, order: @order }
}

fn CheckOptions.detail(self) -> Detail {
  var detail = Detail {}
  if @all { detail.findings_per_fault = none }
  if @full_paths { detail.runs_per_path = none }
  detail
}

fn check(before_file: cli.File, after_file: cli.File, options: CheckOptions) -> u8 {
  // It judges the two files, the right way round, by the requirements that were asked for.
  claim before judge.decide(was, now, required) {
    required.same_size == options.same_size
      and required.max_padding == options.max_padding
      and required.order == options.order
      and (any read_exercise(file) returned found {
        identical(file, before_file) and identical(found, was)
      })
      and any read_heap(file) returned found {
        identical(file, after_file) and identical(found, now)
      }
  }

  // A marker's script can go by the exit code.
  claim if succeeds {
    result == if judge.decide returned :correct(_) { 0 } else { 1 }
  }

  before = read_exercise(before_file)

  // The collector wrote this one, so if it's malformed, that's a verdict.
  after = read_heap(after_file) catch image.Malformed(why) {
    Console.print(report.malformed_text(why))
    return exit_failed
  }

  // This is what decide requires. Without these steps, it takes the prover a long search.
  prove heap.is_scanned(before)
  prove heap.is_scanned(after)

  verdict = judge.decide(before, after, options.requirements())
  exit_code = if verdict is :correct(_) { 0 } else { exit_failed }
  report.write(before, after, verdict, options.detail(), line => Console.print(line))
  exit_code
}

fn examine(program: Str, arguments: cli.Rest, options: ExamOptions, checks: CheckOptions) -> u8 {
  // It exits with 0 only if every heap that was asked for passed, by the rules that were asked for.
  claim if succeeds and result == 0 {
    any exam.Exam.sit(sat, listed) returned scored {
      scored.is_pass()
        and listed == syllabus.recipes(options.max_objects, options.seeds, options.base)
        and sat.rounds == options.rounds
        and sat.collector.timeout == Duration.from_seconds(options.timeout)
        and sat.required.same_size == checks.same_size
        and sat.required.max_padding == checks.max_padding
        and sat.required.order == checks.order
    }
  }

  timeout = Duration.from_seconds(options.timeout)
  paper = Exam {
    collector: Collector { program, arguments: arguments.texts(), timeout },
    rounds: options.rounds,
    required: checks.requirements(),
    detail: checks.detail(),
    kept: options.keep?.path(),
  }

  // A base that's too high for any one heap is a wrong option, so nothing may run until that's
  // known. The last heaps are the likeliest to show it.
  recipes = syllabus.recipes(options.max_objects, options.seeds, options.base)
  for recipe in reverse recipes { recipe.check_room() }

  // The collector has a group of its own, which Ctrl-C doesn't reach. The grace period is for
  // cleaning up after the largest heap, whose diagnosis can't be interrupted.
  (score, received) = sockets.until_signal([:int, :term, :hup, :quit], 2m, () => paper.sit(recipes))
  if received is some(signal) { Signals.exit_with_signal(signal) }

  score.write(line => Console.print(line))
  if score.is_pass() { 0 } else { exit_failed }
}

fn show(file: cli.File) -> u8 {
  found = read_heap(file) catch image.Malformed(why) {
    fail Trouble { message: "{file.text()} isn't a heap image: {why}" }
  }

  listing.write(found, line => Console.print(line))
  0
}

fn run(command: Command) -> u8 {
  exit_code = match command {
    :generate(out, recipe) => write_exercise(out, recipe)
    :check(before, after, options) => check(before, after, options)
    :exam(program, arguments, options, checks) => examine(program, arguments, options, checks)
    :show(file) => show(file)
  }

  // A print doesn't say if it's lost, but a flush does.
  if Stdout.flush() is :failed(reason) { fail io.Error { path: "standard output", reason } }
  exit_code
}

fn main() -> u8 {
  command = cli.read<Command>("heapjudge") catch e { return cli.report(e) }
  run(command) catch e {
    match e {
      Trouble(trouble) =>
        io.report(exit_trouble, "heapjudge: {system.unquoted_line(trouble.message)}")
      generate.NoRoom(tight) => io.report(
        exit_trouble,
        "heapjudge: --base {tight.base} is too high: a heap of {tight.size} bytes has to end below 2^64",
      )
      launch.CantRun(cant) =>
        io.report(exit_trouble, "heapjudge: can't run {cant.program}: {cant.reason}")
      io.Error(error) => io.report(exit_trouble, "heapjudge: {error}")
    }
  }
}
