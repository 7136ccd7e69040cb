// What each key of the console does. Nothing here draws, or talks to the daemon.
import extra/tui
import ./board
import ./guard { Spaces }
import ./performance { Performance }
import ./protocol { Call, InControl }
import ./show { Show, Step }

pub type Action = call(Call) | take_control(is_takeover: Bool) | quit

// The action is fixed when the question is asked, so the answer can't come to mean something else.
// `opening` may end in a label, and so is what's cut if there isn't room.
pub data Question { opening: Text, closing: Text, action: Action }

// Where her unanswered calls will leave the standby.
type Foresight {
  show: Show,              // as all of those calls will leave it
  moves: List<Step> = [],  // the skips and jumps among them
}

fn Foresight.has_skip(self) -> Bool { @moves.any(move => move is :skipped(_)) }

pub type Desk {
  pub readonly question: Question? = none,
  pub notice: Text = "",
  pub readonly shown_standby: Size? = none,
  foresight: Foresight? = none,  // none while all her calls have been answered
  picked: Size? = none,          // none while the selection follows the standby cue
  spaces: Spaces = Spaces.new(),
}

pub fn Desk.new() -> Desk { Desk {} }

pub fn Desk.selected(self, performance: Performance) -> Size {
  @picked else @standby() else performance.show.slots.size - 1
}

// This is the cue that she can see, even if it has just changed, unless a skip is unanswered.
fn Desk.standby(self) -> Size? {
  if @foresight is some(ahead) and ahead.has_skip() { ahead.show.standby() } else { @shown_standby }
}

// After a jump it's the cue that she named, so no other fires if the jump is refused.
fn Desk.cue_for_space(self) -> Size? {
  if @foresight?.moves.last() is some(:jumped(target)) { target } else { @standby() }
}

// For each frame, just before it's drawn.
pub fn Desk.show(edit self, standby: Size?, is_all_answered: Bool) {
  @shown_standby = standby
  if is_all_answered { @foresight = none }
}

// Takes note of a call that has just been sent. `now` is by the performance's clock.
pub fn Desk.foresee(edit self, call: Call, performance: Performance, now: Duration) {
  var ahead = @foresight.take() else Foresight { show: performance.show }
  if call.step(performance.sheet, ahead.show) is some(step) {
    ahead.show.apply(step, now) catch _ {}
    if step is :skipped(_) | :jumped(_) { ahead.moves.push(step) }
  }

  @foresight = ahead
}

// For when the daemon is gone: what she was asked, or had picked, may mean nothing to the next one.
pub fn Desk.reset(edit self) {
  (@question, @picked, @notice) = (none, none, "")
  @show(none, is_all_answered: true)
}

// `in_control` is none while there's no daemon, and then she can only quit. If the console has just
// been frozen, the key may have been pressed as much as `frozen_for` before `now`.
pub fn Desk.press(
  edit self,
  key: tui.Key,
  performance: Performance,
  in_control: InControl?,
  now: MonotonicTime,
  frozen_for: Duration,
) -> Action? {
  // Each Space starts the guard time afresh, whatever comes of it, and none within it is a Go.
  claim @spaces.last == if key is :char(' ') { some(now) } else { old @spaces.last }
  claim if key is :char(' ')
      and old @spaces.last is some(last)
      and now - last - frozen_for < performance.sheet.guard {
    result is none
  }

  // At the console that has control, an abort or a hold takes one key, whatever came before it.
  claim if in_control is some(:you) {
    match key {
      :char('!') => result == :call(:abort(none))
      :char('a') => result is some(:call(:abort(some(name))))
        and name == performance.show.slots[(old self).selected(performance)].cue.name
      :char('h') => result == :call(:hold)
      else => true
    }
  }

  @notice = ""
  is_too_soon = key is :char(' ') and @spaces.press(now, frozen_for, performance.sheet.guard)
  holder = in_control else return if key is :char('q') { :quit } else { none }

  // Any key but y dismisses a question, and the ones that stop things still work.
  if @question.take() is some(question) {
    if key is :char('y') { return question.action }
    if key is not :char('!' | 'a' | 'h') { return none }
  }

  match key {
    :char('q') => return :quit
    :char('t') => return @take_control(holder)
    :up => @move(-1, performance)
    :down => @move(1, performance)
    :page_up => @move(-10, performance)
    :page_down => @move(10, performance)
    :escape => @picked = none
    :char(' ') if holder is :you and is_too_soon => @notice = "Ignored a double press."
    :char(letter) if holder is :you => return @call(letter, performance)
    :char(_) => @notice = "This console is only watching. Press t to take control."
    else => {}
  }

  none
}

fn Desk.move(edit self, rows: Int, performance: Performance) {
  @picked = (@selected(performance) + rows).clamp(0, performance.show.slots.size - 1)
}

fn Desk.take_control(edit self, in_control: InControl) -> Action? {
  match in_control {
    :nobody => :take_control(false)
    :you => none
    :process(other) => @ask("Take control from process {other}", :take_control(true))
  }
}

fn Desk.call(edit self, letter: Char, performance: Performance) -> Action? {
  slot = performance.show.slots[@selected(performance)]
  (name, title) = (slot.cue.name, board.title_of(slot))
  match letter {
    ' ' => @go(performance)
    '!' => :call(:abort(none))
    'h' => :call(:hold)
    'r' => :call(:resume)
    'a' => :call(:abort(name))
    'g' => @ask("Go on {title}", :call(:go(name)))
    'j' => @ask("Jump to {title}", :call(:jump(name)))
    's' => @ask("Skip {title}", :call(:skip(name)))
    'f' => @ask("Fire {title}", :call(:again(name, slot.takes)), " AGAIN?")
    else => none
  }
}

fn Desk.go(edit self, performance: Performance) -> Action? {
  @picked = none
  cue = performance.show.slots[try @cue_for_space()].cue

  // A jump to a follow-on will be refused, but a Go on one wouldn't be.
  if cue.trigger is not :go { return none }
  is_foreseen = @foresight is some(ahead) and ahead.has_skip()
  :call(if is_foreseen { :go_if_standby(cue.name) } else { :go(cue.name) })
}

fn Desk.ask(edit self, opening: Str, action: Action, closing: Str = "?") -> Action? {
  @question = Question { opening, closing, action }
  none
}
