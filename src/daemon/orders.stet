// Starts keepers, and tells them to stop.
part of daemon

fn Daemon.deliver_aborts_and_stops(edit self) {
  // Each effect that's marked to be stopped is told to, and no other is.
  claim every place, slot in old @performance.show.slots {
    if slot.phase is :stopping { Effects.tell_to_stop(_, place) called }
  }

  claim before Effects.tell_to_stop(_, place) {
    (old @performance.show.slots).get(place)?.phase == :stopping
  }

  for place, slot in @performance.show.slots {
    if slot.phase is :stopping { @effects.tell_to_stop(place) }
  }

  // A new keeper's socket is on the disk, which may hang. So the running effects are told first.
  @effects.flush()
  for place in 0..@performance.show.slots.size {
    if @performance.show.slots[place].phase is :cleaning and not @effects.is_watching(place) {
      @see_to_cleanup(place)
    }
  }
}

// A stop's cleanup is only run once, and an earlier daemon may have started it.
fn Daemon.see_to_cleanup(edit self, place: Size) {
  claim before Daemon.clean_up(_, cleaned) {
    cleaned == place
      and if (old @performance.show.slots)[place].is_cleaning_for_stop() {
        folder.TakeFiles.may_have_started returned false
      }
  }

  slot = @performance.show.slots[place]
  if not slot.is_cleaning_for_stop() { return @clean_up(place) }
  files = @takes.files_of(slot)
  may_have_started = files.may_have_started() catch _ { true }
  if not may_have_started { return @clean_up(place) }
  is_running = @effects.reconnect(place, files) catch _ { false }
  if not is_running { @note_end(place, effects.saved_ending(files)) }
}

fn Daemon.start_effect(edit self, place: Size) {
  // One keeper is started, and it's given that cue's own command.
  claim Effects.launch.calls.size == 1
  claim before Effects.launch(_, launched, _, order) {
    launched == place
      and is_order_for(order, old @performance, place)
      and order.command == (old @performance).show.slots[place].cue.command
  }

  @launch(place, @performance.show.slots[place].cue.command) catch e {
    @note_end_now(place, Outcome.of(e.exit))
  }
}

fn Daemon.clean_up(edit self, place: Size) {
  claim Effects.launch.calls.size == 1
  claim before Effects.launch(_, launched, _, order) {
    launched == place and is_order_for(order, old @performance, place) and order.command is none
  }

  @launch(place, none) catch e { @note_end_now(place, :stopped(:abort, e.exit)) }
}

// The order has the cue's own name, take, cleanup and limits, and the clock that's in use now. In a
// rehearsal, it has no command but the stand-in.
spec fn is_order_for(order: Order, performance: Performance, place: Size) -> Bool {
  cue = performance.sheet.cues.get(place) else return false
  order.cleanup == cue.cleanup
    and order.stays_on == cue.stays_on
    and order.limit == cue.limit
    and order.timebase == performance.timebase
    and order.setting.folder == performance.opening.folder
    and order.setting.cue == cue.name
    and order.setting.take_number == performance.show.slots[place].takes
    and order.grace == performance.sheet.grace
    and order.cleanup_limit == performance.sheet.cleanup_limit
    and if performance.opening.mode is :rehearsal {
      order.cleanup is none
        and (order.command is none or order.command == (cue.stand_in else "true"))
    }
}

fn Daemon.launch(edit self, place: Size, command: Text?) {
  slot = @performance.show.slots[place]
  order = Order {
    setting: shell.Setting {
      folder: @performance.opening.folder,
      cue: slot.cue.name,
      take_number: slot.takes,
    },
    command,
    stays_on: slot.cue.stays_on,
    cleanup: slot.cue.cleanup,
    limit: slot.cue.limit,
    grace: @performance.sheet.grace,
    cleanup_limit: @performance.sheet.cleanup_limit,
    timebase: @performance.timebase,
  }

  @effects.launch(place, @takes.files_of(slot), order)
}
