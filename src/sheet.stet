// The cue sheet, and its parser. README.md describes the format.
import time

// A cue's name is part of its files' names, and a socket's name can't be long.
pub type CueName = Text where is_cue_name(it), "has to be 1 to 16 letters, digits or inner dots"

// What starts a cue's countdown. A leader is given by its place in the sheet, and is an earlier
// cue.
pub type Trigger = go | start_of(Size) | end_of(Size)

pub data Cue {
  name: CueName,
  label: Text = "",
  trigger: Trigger = :go,
  delay: Duration = 0s,
  allowance: Duration = 0s,  // how late it may still fire by itself
  limit: Duration? = none,   // how long it may run
  stops: List<Size> = [],    // the earlier cues that it stops, by their places
  command: Text? = none,     // none if it only stops others
  stays_on: Bool = false,    // whether the effect outlasts its command
  cleanup: Text? = none,
  stand_in: Text? = none,  // what a rehearsal runs in place of the command
}

pub data Sheet {
  title: Text = "Untitled show",
  guard: Duration = 750ms,  // how long after one Go another counts as a double press
  grace: Duration = 1s,     // how long an aborted effect has between SIGTERM and SIGKILL
  cleanup_limit: Duration = 30s,
  cues: List<Cue> = [],
}

pub data Mistake { line: Int, message: Text }

// A mistake whose line isn't known yet.
type Problem { message: Text }

fn is_cue_name(name: Str) -> Bool {
  1 <= name.size <= 16
    and name[0] != '.'
    and name.bytes.all(byte => byte.is_digit() or byte.is_letter() or byte == '.')
}

pub fn Cue.leader(self) -> Size? {
  claim result == if @trigger is :start_of(leader) | :end_of(leader) { some(leader) } else { none }

  match @trigger {
    :go => none
    :start_of(leader) | :end_of(leader) => leader
  }
}

pub spec fn Sheet.has_leaders_first(self) -> Bool {
  every place, cue in @cues {
    if cue.leader() is some(leader) { leader < place }
  }
}

pub fn Sheet.find(self, name: Str) -> Size? { @cues.find_where(cue => cue.name == name) }

// The same sheet with none of its real commands. A command with no stand-in does nothing.
pub fn Sheet.for_rehearsal(self) -> Sheet {
  Sheet {
    ..self,
    cues: @cues.map(cue => Cue {
      ..cue,
      command: if cue.command is none { none } else { cue.stand_in else "true" },
      cleanup: none,
    }),
  }
}

type Parser {
  sheet: Sheet = Sheet {},
  places: Map<Text, Size> = Map(),  // of the cues that are complete
  cue: Cue? = none,                 // the one that's being read
  cue_line: Int = 0,
  given: Set<Text> = Set(),  // the keywords since the last `cue`
}
  claim @sheet.has_leaders_first()
  claim every _, place in @places { place < @sheet.cues.size }
  claim if @cue?.leader() is some(leader) { leader < @sheet.cues.size }

pub fn parse(source: Str) -> Sheet fails Mistake {
  claim if succeeds { result.has_leaders_first() }

  var parser = Parser {}
  for index, raw_line in source.trim_prefix("\u{feff}").lines() {
    line = raw_line.trim()
    if line.is_empty() or line.starts_with("#") { continue }
    parser.read_line(line, index + 1) catch Problem(problem) {
      fail Mistake { line: index + 1, message: problem.message }
    }
  }

  parser.finish_cue()
  if parser.sheet.cues.is_empty() { fail Mistake { line: 1, message: "the sheet has no cues" } }
  parser.sheet
}

fn Parser.read_line(edit self, line: Str, number: Int) {
  if line.chars.any(char => char != '\t' and char.is_unsafe_to_print()) {
    fail Problem { message: "the line has a control character" }
  }

  (keyword, value) = first_word(line)
  if value.is_empty() { fail Problem { message: "`{keyword}` needs a value" } }
  if keyword == "cue" {
    @finish_cue()
    @begin_cue(value, number)
  } else if not @given.add(keyword) {
    fail Problem { message: "`{keyword}` is given twice" }
  } else if edit @cue is some(cue) {
    cue.set(keyword, value, @places)
  } else {
    @sheet.set(keyword, value)
  }
}

fn Parser.begin_cue(edit self, heading: Str, line: Int) {
  (word, label) = first_word(heading)
  name = CueName.of(word) else fail Problem {
    message: "a cue's name has 1 to 16 letters, digits or dots, and can't begin with a dot",
  }

  if @places.has(name) { fail Problem { message: "there's already a cue {name}" } }
  @cue = Cue { name, label: label.replace("\t", " ") }
  @cue_line = line
  @given.clear()
}

fn Parser.finish_cue(edit self) {
  cue = @cue.take() else return
  if cue.flaw() is some(flaw) {
    fail Mistake { line: @cue_line, message: "cue {cue.name} {flaw}" }
  }

  @places[cue.name] = @sheet.cues.size
  @sheet.cues.push(cue)
}

// What's wrong with a cue whose lines are each right by themselves.
fn Cue.flaw(self) -> Text? {
  is_about_command =
    @stays_on or @cleanup is not none or @limit is not none or @stand_in is not none
  if @command is none and (is_about_command or @stops.is_empty()) { return "has no `run`" }
  if @stays_on and @cleanup is none { return "stays on, but has no `cleanup` to turn it off" }
  none
}

fn Sheet.set(edit self, keyword: Str, value: Str) {
  match keyword {
    "show" => @title = value.replace("\t", " ")
    "guard" => @guard = parse_time(value)
    "grace" => @grace = parse_time(value)
    "cleanup-limit" => @cleanup_limit = parse_limit(value)
    else => fail Problem { message: "`{keyword}` isn't a setting of the show" }
  }
}

fn Cue.set(edit self, keyword: Str, value: Str, earlier: Map<Text, Size>) {
  match keyword {
    "run" => @command = value
    "stay" if value == "on" => @stays_on = true
    "stay" => fail Problem { message: "`stay` has to be followed by `on`" }
    "cleanup" => @cleanup = value
    "rehearse" => @stand_in = value
    "delay" => @delay = parse_time(value)
    "late" => @allowance = parse_time(value)
    "limit" => @limit = parse_limit(value)
    "stop" => for name in value.words() {
      place = find_earlier(name, earlier)
      if @stops.has(place) { fail Problem { message: "cue {name} is named twice" } }
      @stops.push(place)
    }
    "with" | "after" => {
      if @trigger is not :go { fail Problem { message: "a cue can only follow one other" } }
      leader = find_earlier(value, earlier)
      @trigger = if keyword == "with" { :start_of(leader) } else { :end_of(leader) }
    }
    else => fail Problem { message: "`{keyword}` isn't a setting of a cue" }
  }
}

fn find_earlier(name: Str, earlier: Map<Text, Size>) -> Size {
  earlier.get(name) else fail Problem { message: "there's no cue {name} above" }
}

// The journal counts whole milliseconds, so a sheet does too.
fn parse_time(text: Str) -> Duration {
  if time.parse_duration(text) is some(length) and length >= 0s and length.micros() % 1000 == 0 {
    return length
  }

  fail Problem { message: "`{text}` isn't a time such as 250ms, 1.5s or 2m" }
}

fn parse_limit(text: Str) -> Duration {
  limit = parse_time(text)
  if limit == 0s { fail Problem { message: "a limit has to be more than 0s" } }
  limit
}

const blanks = ascii_set(" \t")

fn first_word(text: Str) -> (Str, Str) {
  end = text.find_in(blanks) else text.size
  (text[..end], text[end..].trim())
}

// Says what starts a cue, as in "3 starts + 2s".
pub fn Sheet.describe_trigger(self, cue: Cue) -> Text {
  trigger = match cue.trigger {
    :go => "Go"
    :start_of(leader) => "{@cues[leader].name} starts"
    :end_of(leader) => "{@cues[leader].name} ends"
  }

  if cue.delay > 0s { "{trigger} + {cue.delay}" } else { trigger }
}
