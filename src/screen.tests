// What she can read at 80 columns, with no color.
import exec { Script }
import server/scenarios { set_disk_fault, wait }
import ./outcome { Exit, Outcome }
import ./samples
import ./show { Step }
import ./theater { hang_journal, open_console, plain_cues, screen_of, start_daemon, with_sheet }

with scenarios

fn row_of(screen: Str, name: Str) -> Text {
  screen.lines().first_where(line => line.size > 3 and line[3..].starts_with("{name} "))
    else panic("no row for {name}")
}

fn unwrapped(screen: Str) -> Text { screen.lines().map(line => line.trim()).join(" ") }

test "a failed cleanup can be told from one that worked" {
  fog = each("14", "act2.sc1.thunder")
  source = """
    cue {fog} Fog rolls in from upstage left
      run on
      stay on
      cleanup jam
    cue 14.1
      with {fog}
      delay 500ms
      run on
      stay on
      cleanup off
    cue 15
      stop {fog} 14.1
    """

  with_sheet(source, () => {
    Exec.register("/bin/sh", Script { code: 1 }, ["jam"])
    _ = start_daemon()
    console = open_console("IN CONTROL")
    for _ in 0..2 {
      console.type_text(" ")
      wait(1s)
    }

    screen = screen_of(console)
    expect row_of(screen, fog).ends_with("stopped by cue 15, cleanup failed with exit code 1")
    expect row_of(screen, "14.1").ends_with("stopped by cue 15, cleanup done")
  })
}

test "the whole of a refusal can be read" {
  (before, refusal) = each(
    ("", "it was aborted or held before it could start. Fire it again if you still want it"),
    ("\u{1b}[Bsy", "a later abort or hold has overtaken that call"),
  )

  with_sheet(plain_cues(3), () => {
    _ = start_daemon()
    console = open_console("IN CONTROL")
    hang_journal()
    console.type_text("{before} ")
    wait(500ms)
    console.type_text("!")
    wait(500ms)
    set_disk_fault(:ok)
    wait(1s)
    expect unwrapped(screen_of(console)).contains("Refused: {refusal}.")
  })
}

type NameLength = Int where 2 <= it <= 16
type LabelLength = Int where 0 <= it <= 90
type Words = Int where 0 <= it <= 60

table Verdict | words: Str {
  done        | "done"
  failed      | "failed"
  killed      | "killed"
  too_long    | "stopped at"
  unstarted   | "didn't start"
  unknown     | "uncertain"
}

fn Verdict.exit(self) -> Exit {
  match self {
    :done => :code(0)
    :failed => :code(255)
    :killed => :signal(15)
    :too_long => :too_long
    :unstarted => :not_started("there are too many processes, so none could be started")
    :unknown => :unknown
  }
}

type Fate = ready | running | uncertain | ran(Verdict) | stopped(cleanup: Verdict)

// Each has a follow-on, and a cue that stops it.
data Drawn { name: NameLength, label: LabelLength, is_wide: Bool, fate: Fate }

type Cast = List<Drawn> where 1 <= it.size <= 4

fn performance_of(cast: [Drawn], is_held: Bool) -> Performance {
  var source = "guard 0s\n", steps = List<Step>()
  for at, cue in cast {
    [name, follow_on, stopper] = ["a", "b", "c"].map(
      letter => "{letter}{at}".pad_end(cue.name, 'x')
    )[..] else panic("there are three")
    label = (if cue.is_wide { "嵐" } else { "L" }).repeat(cue.label)
    source += "cue {name} {label}\nrun x\ncleanup y\n"
    source += "cue {follow_on} {label}\nwith {name}\ndelay 1h30m500ms\nrun x\n"
    source += "cue {stopper} {label}\nstop {name}\n"
    place = 3 * at
    if cue.fate is not :ready { steps.push(:fired(place, :go)) }
    match cue.fate {
      :ready | :running => {}
      :uncertain => steps.push(:ended(place, :lost, 1s))
      :ran(verdict) => steps.push(:ended(place, Outcome.of(verdict.exit()), 1s))
      :stopped(verdict) => steps.extend([
        :fired(place + 2, :go),
        :stop_began(place + 2),
        :ended(place, :stopped(:abort, verdict.exit()), 1s),
      ])
    }
  }

  if is_held { steps.push(:held) }
  samples.storm_after(steps.map(step => (1s, step)), source)
}

// How many cues a part of the headline names or counts.
fn count_in(headline: Str, title: Str) -> Int {
  list = (headline.cut_text(" | {title}: ").1 else return 0).cut_text(" | ").0
  list.words().list().sum(word => word.to_int() else if word is "and" | "more" { 0 } else { 1 })
}

test "whatever the names and labels, she can read the news, and whatever is cut is marked" (
  cast: Cast,
  is_held: Bool,
  words: Words,
  is_asking: Bool,
) {
  performance = performance_of(cast, is_held)
  slots = performance.show.slots
  status = Status { in_control: :you, journal_trouble: "{"bad ".repeat(words)}disk", unheeded: [0] }
  var desk = Desk.new()
  if is_asking {
    _ = desk.press(:char('f'), performance, :you, Clock.monotonic(), 0s)
  }

  desk.notice = "Refused: {"no ".repeat(words)}end."
  screen = draw((80, 30), desk, performance, status, 2s).text()
  whole = draw((500, 30), desk, performance, status, 2s).text()

  for news in board.warnings(performance.show, status) + [desk.notice] {
    expect unwrapped(screen).contains(news)
  }

  expect screen.contains(" AGAIN? Press y to confirm.") == is_asking
  for place, slot in slots {
    row = row_of(screen, slot.cue.name)
    state = board.describe_slot(performance, slot, 2s)
    expect row.contains("…") or row.words().list() == row_of(whole, slot.cue.name).words().list()
    expect row.ends_with("STANDBY") == (performance.show.standby() == place)

    // A state only loses its end, and only once its label and its trigger have gone.
    if not row.ends_with(state) {
      expect row.ends_with("…") and row[3..].words().get(1) == "…" and row.contains(state[..40])
    }

    if place % 3 == 0 and cast[place / 3].fate is :stopped(verdict) {
      expect row.contains(", cleanup {verdict.words}")
    }
  }

  headline = screen.lines()[1]
  expect headline.contains("…") or headline.contains(" more") or headline == whole.lines()[1]
  expect not (headline.contains(" more") and (headline.contains(" LL") or headline.contains("嵐")))
  expect headline.starts_with(" ON HOLD") == is_held
  if performance.show.standby() is some(place) {
    expect headline.contains("Standby {slots[place].cue.name}")
  }

  expect count_in(headline, "Waiting for you") == slots.count(slot => slot.phase.needs_decision())
  expect count_in(headline, "Live") == slots.count(slot => slot.phase.is_live())
}
