import ./samples { storm_after }

// Types at a console that shows the thunder running and cue 4 on standby, and hears no answers. ^
// is the Up key.
fn typed(keys: Str, in_control: InControl? = :you, pause: Duration = 30ms) -> List<Action> {
  performance = storm_after([(1s, :fired(0, :go))])
  var desk = Desk { shown_standby: 3 }, now = Clock.monotonic(), actions = List<Action>()
  for letter in keys.chars {
    key: tui.Key = if letter == '^' { :up } else { :char(letter) }
    if desk.press(key, performance, in_control, now, 0s) is some(action) {
      if action is :call(call) { desk.foresee(call, performance, 2s) }
      actions.push(action)
    }

    now += pause
  }

  actions
}

test "Space is for the standby cue, wherever the selection is" {
  expect typed("^^ ") == [:call(:go("4"))]
}

test "a double press, or a key that's held down, is one Go" {
  expect typed(" ".repeat(100), pause: each(30ms, 749ms)).size == 1
  expect typed("  ", pause: 750ms).size == 2
}

test "firing out of turn, skipping and repeating each take a second key" {
  expect typed("^gy") == [:call(:go("3"))] and typed("syy") == [:call(:skip("4"))]
  expect typed("^^^^^fy") == [:call(:again("1", 1))]
  expect typed(each("gg", "ff", "s ", "fny")).is_empty()
}

test "a jump takes a second key, and a Space straight after it is for that cue or for none" {
  expect typed("^^^jy ") == [:call(:jump("1")), :call(:go("1"))]
  expect typed("^jy ") == [:call(:jump("3"))] and typed("^^^jn ") == [:call(:go("4"))]
}

test "after both a skip and a jump, a Space goes by the later, and only fires a cue on standby" {
  expect typed("sy^^^jy ")[2..] == [:call(:go_if_standby("1"))]
  expect typed("^^^jy^sy ")[2..] == [:call(:go_if_standby("4"))]
}

test "an abort or a hold takes one key, even during a question" {
  expect typed("g!y") == [:call(:abort(none))] and typed("sh") == [:call(:hold)]
  expect typed(each("^^^a", "^^^fa")) == [:call(:abort("1"))]
}

test "a watcher can only take control" {
  expect typed(" !hragyfysyjy", each(:nobody, :process(7))).is_empty()
  expect typed("t", :nobody) == [:take_control(false)]
  expect typed("t", :process(7)).is_empty() and typed("ty", :process(7)) == [:take_control(true)]
}

test "with no daemon, she can only quit" { expect typed(" !hragyfysyjytq", none) == [:quit] }
