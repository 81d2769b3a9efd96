// Puts a collector through every round of every heap.
import io
import ./generate { Recipe }
import ./heap { Heap }
import ./judge { Requirements }
import ./launch { Collector }
import ./report { Detail }
import ./round
import ./score { Example, Score }

pub type RoundCount = Int where 1 <= it <= 100

pub data Exam {
  collector: Collector,
  rounds: RoundCount,
  required: Requirements,
  detail: Detail,
  kept: Path?,
}

pub fn Exam.sit(self, recipes: [Recipe]) -> Score {
  claim if succeeds and result.is_pass() {
    every recipe in recipes { Exam.sit_heap(self, recipe) returned true }
  }

  if @kept is some(kept) { io.make_folders(kept) }
  var score = Score(recipes.size)
  for recipe in recipes {
    if @sit_heap(recipe, edit score) { score.add_pass() }
    if score.has(:timed_out) { break }
  }

  score
}

// Returns whether the heap passed. If it didn't, its mistake has been added to the score.
fn Exam.sit_heap(self, recipe: Recipe, edit score: Score) -> Bool {
  claim score.passed == old score.passed and score.total == old score.total
  claim if succeeds and result {
    Exam.sit_round.calls.size == @rounds
      and every Exam.sit_round(_) returned after { after is not none }
  }

  // The first round gets the recipe's heap, and each other one gets what came back last.
  claim before Exam.sit_round(sat, _, _, given, _) {
    identical(sat, self)
      and if Exam.sit_round called {
        last Exam.sit_round returned some(after) and identical(after, given)
      } else {
        any generate.heap(shape, objects, seed, base) returned made {
          recipe == Recipe { shape, objects, seed, base } and given.image == made
        }
      }
  }

  var before = Heap(generate.heap(recipe.shape, recipe.objects, recipe.seed, recipe.base))
  for done in 0..@rounds {
    before = @sit_round(recipe, done + 1, before, edit score) else return false
  }

  true
}

// Returns the heap that came back, if it passed. Each round has a folder of its own, so that
// nothing that the collector does to its files can spoil the next.
fn Exam.sit_round(self, recipe: Recipe, number: Int, before: Heap, edit score: Score) -> Heap? {
  proved require heap.is_scanned(before)
  claim score.passed == old score.passed and score.total == old score.total
  claim if succeeds and result is some(after) {
    round.passes(before, after, @required)
      and any round.play(collector, _, given, _) returned :passed(found) {
        collector == @collector and identical(given, before) and identical(found, after)
      }
  }

  io.with_temp_folder(folder => match take round.play(@collector, folder, before, @required) {
    :passed(after) => some(after)
    :failed(mistake, found) => {
      score.add_failure(mistake, report_number => {
        if @kept is some(kept) { round.keep(folder, before, kept, report_number) }
        var lines = List<Text>()
        found.write(before, @detail, line => lines.push(line))
        Example { recipe, round: number, report: lines }
      })

      none
    }
  })
}
