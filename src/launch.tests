import exec { FakeExec, FakeStreams, Script, Scripts }
import system { FakeEnv }
import unix { FakeProcess }

with Exec, Scripts = FakeExec.new(), Net = FakeStreams.new()
with Env = FakeEnv.new(), Process = FakeProcess.new()

fn run_script(script: Script) -> Ending {
  Exec.register("gc", script)
  Collector { program: "gc", arguments: ["-x", "two words"], timeout: 10s }.run("in", "out")
}

test "a collector gets its own arguments, and then the two files" {
  expect run_script(Script { code: 3 }) == :exited(3)
  expect Exec.calls == [["gc", "-x", "two words", "in", "out"]]
}

test "a collector may use all of its time" {
  expect run_script(Script { steps: [:sleep(9999ms)] }) == :exited(0)
}

test "a collector that's late is killed, even if it ignores signals" {
  started = Clock.monotonic()
  late = Script { steps: [:sleep(each(10_001ms, 1h))], ignores_signals: true }
  expect run_script(late) == :timed_out
  expect Exec.signals.has(:kill) and Clock.monotonic() - started < 11s
}

test "a collector that can't be started has no ending" {
  expect run_script(Script { runnable: false }) fails CantRun { reason: :not_runnable, .. }
}
