// Starts the commands of a cue sheet. No other module runs text that came from outside.
import exec
import system
import ./outcome { Exit }

// Where a command runs, and what it's told about itself.
pub data Setting { folder: Text, cue: Text, take_number: Int }

pub data NotStarted { exit: Exit }

// The command gets a process group of its own, and counts as running for as long as anything that
// it started is. All of that is killed with it, even a process that has left the group.
pub fn start(command: Str, setting: Setting) -> exec.Child fails NotStarted {
  options = exec.Start {
    output: :pipe,
    error: :same_as_output,
    group: :tree(forever),
    folder: system.any_path(setting.folder),
    settings: [
      exec.any_env("STANDBY_CUE", setting.cue),
      exec.any_env("STANDBY_TAKE", "{setting.take_number}"),
    ],
  }

  match exec.start(exec.any_shell("/bin/sh", command), options) {
    :started(child) => child
    :not_runnable => fail NotStarted { exit: :not_started("/bin/sh can't be run") }
    :failed(error) => fail NotStarted { exit: failed_start(error) }
  }
}

// After some errors, the process may have run for a moment.
pub fn failed_start(error: system.FsError) -> Exit {
  if error is :busy | :canceled | :other { :unknown } else { :not_started("{error}") }
}

pub fn exit_of(end: exec.StopResult) -> Exit {
  match end {
    :exited(code) => :code(code)
    :killed(signal) => :signal(signal)
    :gone | :timed_out => :unknown
  }
}
