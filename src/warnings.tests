// What she's told when a keeper doesn't take up an abort or a stop.
import exec { Script }
import server/scenarios { run_command, wait, write_file }
import ./theater {
  call, commands_run, has_warning, keeper_of, open_console, press, screen_of, start_daemon,
  state_of, with_fog,
}

with scenarios

const of_fog = "WARNING: cue 1 may still be running"

fn status() -> Text { run_command("status night").stdout }

test "she's warned of a cue whose frozen keeper hasn't taken up her abort, until it does" {
  with_fog(() => {
    _ = start_daemon()
    console = open_console("IN CONTROL")
    press(console, " ", "running")
    keeper_of("1-1").signal(:stop)
    console.type_text("!")
    wait(1900ms)
    expect not screen_of(console).contains("WARNING")
    wait(300ms)
    expect screen_of(console).contains(of_fog) and status().contains(of_fog)

    keeper_of("1-1").signal(:cont)
    wait(1s)
    expect state_of("1") == "aborted, cleanup done" and commands_run() == "fog off"
    expect not has_warning() and not screen_of(console).contains("WARNING")
  })
}
