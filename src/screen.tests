// What she can read at 80 columns, with no color.
import exec { Script }
import server/scenarios { set_disk_fault, wait, write_file }
import ./theater {
  hang_journal, open_console, plain_cues, press, screen_of, start_daemon, with_theater,
}

with scenarios

fn row_of(screen: Str, name: Str) -> Text {
  screen.lines().first_where(line => line.size > 3 and line[3..].starts_with("{name} "))
    else panic("no row for {name}")
}

fn unwrapped(screen: Str) -> Text { screen.lines().map(line => line.trim()).join(" ") }

test "a failed cleanup can be told from one that worked" {
  fog = each("14", "act2.sc1.thunder")
  source = """
    cue {fog} Fog rolls in from upstage left
      run on
      stay on
      cleanup jam
    cue 14.1
      with {fog}
      delay 500ms
      run on
      stay on
      cleanup off
    cue 15
      stop {fog} 14.1
    """

  with_theater(() => {
    Exec.register("/bin/sh", Script { code: 1 }, ["jam"])
    write_file("storm.cues", source)
    _ = start_daemon()
    console = open_console("IN CONTROL")
    for _ in 0..2 {
      console.type_text(" ")
      wait(1s)
    }

    screen = screen_of(console)
    expect row_of(screen, fog).ends_with("stopped by cue 15, cleanup failed with exit code 1")
    expect row_of(screen, "14.1").ends_with("stopped by cue 15, cleanup done")
  })
}

test "the whole of a refusal can be read" {
  (before, refusal) = each(
    ("", "it was aborted or held before it could start. Fire it again if you still want it"),
    ("\u{1b}[Bsy", "a later abort or hold has overtaken that call"),
  )

  with_theater(() => {
    write_file("storm.cues", plain_cues(3))
    _ = start_daemon()
    console = open_console("IN CONTROL")
    hang_journal()
    console.type_text("{before} ")
    wait(500ms)
    console.type_text("!")
    wait(500ms)
    set_disk_fault(:ok)
    wait(1s)
    expect unwrapped(screen_of(console)).contains("Refused: {refusal}.")
  })
}
