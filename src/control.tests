import server/scenarios { main_host }
import ./folder { Folder }
import ./link { Link }
import ./theater { call, commands_run, start_daemon, with_theater }

with scenarios

fn credentials_of(user: Int) -> Sockets.peer_credentials {
  :known(sockets.Credentials { process: 77, user, group: 0 })
}

// Both ends of a connection ask who's at the other, and the console is the first to.
test "the daemon turns away another user, or a caller that it can't identify" {
  with_theater(() => {
    _ = start_daemon()
    Sockets.peer_credentials.answer_next(credentials_of(0))
    Sockets.peer_credentials.answer_next(each(credentials_of(1000), :unknown))
    expect call("go night 1").ends_with("doesn't serve this process")
    expect call("go night 4") == "ok"
  })
}

test "a console doesn't trust another user's daemon" {
  with_theater(() => {
    _ = start_daemon()
    Sockets.peer_credentials.answer_next(credentials_of(1000))
    expect call("go night 1") == "standby: the daemon in night isn't yours"
    expect commands_run() == ""
  })
}

test "the daemon turns away a caller that is or may be an effect" {
  with_theater(() => {
    _ = start_daemon()
    Descendants.caller.answer_next(each(:marked, :unknown))
    expect call("go night 1").ends_with("doesn't serve this process")
    expect commands_run() == ""
  })
}

test "a watcher that leaves doesn't free control for the next" {
  with_theater(() => {
    _ = start_daemon()
    main_host().run_function(() => {
      var holder = Link.connect(Folder.open("night"))
      holder.ask(:take_control(false))
      expect call("status night") == "ok"
      expect call("go night 1").ends_with("has control")
      holder.ask(holder.stamped(:hold))
    })
  })
}
