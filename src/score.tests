fn Score.printed(self) -> Text {
  var text = ""
  @write(line => text.add("{line}\n"))
  text
}

test "an exam only passes once all of its heaps have" {
  var score = Score(1000)
  for _ in 0..1000 {
    expect not score.is_pass()
    score.add_pass()
  }

  expect score.is_pass() and score.printed() == "PASS: 1,000 of 1,000 heaps passed\n"
}

test "mistakes are listed as they were first met, and only counts have commas" {
  var score = Score(4000)
  score.add_pass()
  mistakes = List.filled(1000, Mistake.fault(:garbage)) + [:crashed, :fault(:garbage), :timed_out]
  for index, mistake in mistakes {
    recipe = Recipe { shape: :ring, objects: 10_000, seed: u64(index) }
    score.add_failure(mistake, number => Example { recipe, round: 2, report: ["report {number}"] })
  }

  expect score.printed() == """
    FAIL: 1 of 4,000 heaps passed
      leftover garbage (1,001)
      crashed (1)
      timed out (1)
      not run (2,996)

    == leftover garbage: --shape ring --objects 10000 --seed 0, round 2
    report 1

    == crashed: --shape ring --objects 10000 --seed 1000, round 2
    report 2

    == timed out: --shape ring --objects 10000 --seed 1002, round 2
    report 3

    """
}
