// The command line. Only this module reads or writes files.
import cli
import io
import system
import ./heap { Heap }
import ./image
import ./listing

// Judges a garbage collector by its heap images from before and after a collection.
type Command =
  | show(image: cli.File)  // list what's in an image

Command is cli.Cli

// A reason that the command couldn't do its job, as opposed to a verdict.
data Trouble { message: Text }

const exit_trouble: u8 = 2

fn read_heap(file: cli.File) -> Heap { Heap(image.decode(io.read(file.path()))) }

fn show(file: cli.File) -> u8 {
  found = read_heap(file) catch image.Malformed(why) {
    fail Trouble { message: "{file.text()} isn't a heap image: {why}" }
  }

  listing.write(found, line => Console.print(line))
  0
}

fn run(command: Command) -> u8 {
  match command {
    :show(file) => show(file)
  }
}

fn main() -> u8 {
  command = cli.read<Command>("heapjudge") catch e { return cli.report(e) }
  run(command) catch e {
    match e {
      Trouble(trouble) =>
        io.report(exit_trouble, "heapjudge: {system.unquoted_line(trouble.message)}")
      io.Error(error) => io.report(exit_trouble, "heapjudge: {error}")
    }
  }
}
