// Counts an exam's heaps by their mistakes, and puts the result into words.
import ./finding { Fault }
import ./generate { Recipe }

pub type Mistake = timed_out | crashed | no_image | roots_changed | fault(Fault)

fn Mistake.title(self) -> Str {
  match self {
    :timed_out => "timed out"
    :crashed => "crashed"
    :no_image => "no image"
    :roots_changed => "roots changed"
    :fault(fault) => fault.title
  }
}

// The first round that showed a mistake.
pub data Example { recipe: Recipe, round: Int, report: List<Text> }

type Entry { heaps: Int, example: Example }

pub type Score {
  pub readonly total: Int,
  pub readonly passed: Int = 0,
  mistakes: Map<Mistake, Entry> = Map(),  // In the order that they were first met.
}

pub fn Score.new(total: Size) -> Score { Score { total } }

pub fn Score.add_pass(edit self) { @passed += 1 }

// Only a new mistake needs an example. `explain` is given its number, which counts from 1.
pub fn Score.add_failure<E>(edit self, mistake: Mistake, explain: fn(Int) -> Example fails E) {
  if not @mistakes.has(mistake) {
    @mistakes[mistake] = Entry { heaps: 0, example: explain(@mistakes.size + 1) }
  }

  @mistakes[mistake].heaps += 1
}

pub fn Score.has(self, mistake: Mistake) -> Bool { @mistakes.has(mistake) }

pub fn Score.is_pass(self) -> Bool { @passed == @total }

pub fn Score.write<E>(self, print: fn(Str) fails E) {
  verdict = if @is_pass() { "PASS" } else { "FAIL" }
  print("{verdict}: {@passed.with_commas()} of {@total.with_commas()} heaps passed")

  var not_run = @total - @passed
  for mistake, entry in @mistakes {
    print("  {mistake.title()} ({entry.heaps.with_commas()})")
    not_run -= entry.heaps
  }

  if not_run > 0 { print("  not run ({not_run.with_commas()})") }

  for mistake, entry in @mistakes {
    Example { recipe, round, report } = entry.example
    print("\n== {mistake.title()}: {recipe.options()}, round {round}")
    for line in report { print(line) }
  }
}
