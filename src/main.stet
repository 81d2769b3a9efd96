// The command line. Only this module reads or writes files.
import cli
import io
import system
import ./generate
import ./heap { Heap }
import ./image
import ./listing

// Judges a garbage collector by its heap images from before and after a collection.
type Command =
  | generate(out: cli.File, Recipe)  // write an awkward heap for a collector to collect
  | show(image: cli.File)            // list what's in an image

data Recipe {
  shape: generate.Shape = :mixed,       // what makes it awkward
  objects: generate.ObjectCount = 100,  // how many objects, live or dead
  seed: u64 = 1,                        // each seed gives another heap
}

Command is cli.Cli
Recipe is cli.Cli { shape as "--shape" }

// A reason that the command couldn't do its job, as opposed to a verdict.
data Trouble { message: Text }

const exit_trouble: u8 = 2

fn read_heap(file: cli.File) -> Heap { Heap(image.decode(io.read(file.path()))) }

fn write_exercise(out: cli.File, recipe: Recipe) -> u8 {
  exercise = generate.heap(recipe.shape, recipe.objects, recipe.seed)
  file = image.encode(exercise) else panic("ObjectCount keeps the heap within the format's limits")
  io.save_or_print(out.path(), add => add(file))
  0
}

fn show(file: cli.File) -> u8 {
  found = read_heap(file) catch image.Malformed(why) {
    fail Trouble { message: "{file.text()} isn't a heap image: {why}" }
  }

  listing.write(found, line => Console.print(line))
  0
}

fn run(command: Command) -> u8 {
  match command {
    :generate(out, recipe) => write_exercise(out, recipe)
    :show(file) => show(file)
  }
}

fn main() -> u8 {
  command = cli.read<Command>("heapjudge") catch e { return cli.report(e) }
  run(command) catch e {
    match e {
      Trouble(trouble) =>
        io.report(exit_trouble, "heapjudge: {system.unquoted_line(trouble.message)}")
      io.Error(error) => io.report(exit_trouble, "heapjudge: {error}")
    }
  }
}
