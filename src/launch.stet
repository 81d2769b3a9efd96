// Runs a student's collector, which has all of the user's rights.
import exec
import system
import tasks

pub data Collector { program: Text, arguments: List<Text>, timeout: Duration }

pub type Ending = exited(code: Int) | killed(signal: Int) | timed_out

// The collector couldn't be run, which is no verdict on it.
pub data CantRun { program: Text, reason: exec.FailureCause }

// Its streams are /dev/null, so it can print without end.
pub fn Collector.run(self, before: Path, after: Path) -> Ending {
  claim if succeeds and result is :exited(code) { exec.wait_for_end returned :exited(code) }

  arguments = @arguments + [exec.path_argument(before), exec.path_argument(after)]
  setup = exec.Start { group: :new_group, env: withheld_variables() }
  child = match take exec.start(exec.any_program(@program, arguments), setup) {
    :started(started) => started
    :not_runnable => fail CantRun { program: @program, reason: :not_runnable }
    :failed(reason) => fail CantRun { program: @program, reason: :file(reason) }
  }

  // Until it's reaped, its id still names its group, so what it leaves running can be killed too.
  Exec.defer_reaping(child, true)
  waited = tasks.within(@timeout, () => exec.wait_for_end(child))
  _ = exec.stop(child, :kill, 0s)
  if tasks.is_canceled() { fail CantRun { program: @program, reason: :canceled } }

  match waited {
    :whole(:exited(code)) => :exited(code)
    :whole(:killed(signal)) => :killed(signal)
    :whole(:gone) => panic("nothing else waits for the collector")
    :whole(:timed_out) | :cut_short(_) => :timed_out
  }
}

// A child doesn't inherit these, but a collector gets the user's whole environment.
fn withheld_variables() -> List<exec.Variable> {
  Env.names().filter(name => name.starts_with("STET_")).filter_map(name => {
    exec.Variable { name: system.any_setting(name), value: "{try Env.get_any(name)}" }
  })
}
