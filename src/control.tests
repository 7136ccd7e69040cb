import server/scenarios { main_host, wait }
import ./folder { Folder }
import ./guard { Given }
import ./link { Link }
import ./protocol { Request }
import ./samples
import ./theater { call, commands_run, start_daemon, state_of, with_sheet }
import ./timebase { uptime }

with scenarios

fn credentials_of(user: Int) -> Sockets.peer_credentials {
  :known(sockets.Credentials { process: 77, user, group: 0 })
}

// Both ends of a connection ask who's at the other, and the console is the first to.
test "the daemon turns away another user, or a caller that it can't identify" {
  with_sheet(samples.storm, () => {
    _ = start_daemon()
    Sockets.peer_credentials.answer_next(credentials_of(0))
    Sockets.peer_credentials.answer_next(each(credentials_of(1000), :unknown))
    expect call("go night 1").ends_with("doesn't serve this process")
    expect call("go night 4") == "ok"
  })
}

test "a console doesn't trust another user's daemon" {
  with_sheet(samples.storm, () => {
    _ = start_daemon()
    Sockets.peer_credentials.answer_next(credentials_of(1000))
    expect call("go night 1") == "standby: the daemon in night isn't yours"
    expect commands_run() == ""
  })
}

test "the daemon turns away a caller that is or may be an effect" {
  with_sheet(samples.storm, () => {
    _ = start_daemon()
    Descendants.caller.answer_next(each(:marked, :unknown))
    expect call("go night 1").ends_with("doesn't serve this process")
    expect commands_run() == ""
  })
}

test "a daemon that couldn't tell effects from consoles doesn't start" {
  with_sheet(samples.storm, () => {
    Descendants.mark.answer_next(:failed(:unsupported))
    expect call("serve night show.cues").contains("effects couldn't be told from consoles")
  })
}

test "a console that leaves before it's heard doesn't keep control, and its abort is obeyed" {
  with_sheet(samples.storm, () => {
    daemon = start_daemon()
    expect call("go night 1") == "ok"
    main_host().run_function(() => {
      var link = Link.connect(Folder.open("night"))
      daemon.signal(:stop)
      link.send(:take_control(true))
      link.send(link.stamped(:abort(none), uptime()))
    })

    wait(100ms)
    daemon.signal(:cont)
    wait(1s)
    expect state_of("1") == "aborted" and call("go night 4") == "ok"
  })
}

test "a console that's cut off just after it asks doesn't get control, but its abort is obeyed" {
  with_sheet(samples.storm, () => {
    _ = start_daemon()
    expect call("go night 1") == "ok"
    requests: List<Request> = [:take_control(true), :call(:abort(none), Given.exactly(0s))]
    main_host().run_function(() => {
      line = net.connect_at("night/standby.sock")
      line.add("{requests.map(request => request.line()).join("")}nonsense\n")
      wait(1s)
    })

    expect state_of("1") == "aborted" and call("go night 4") == "ok"
  })
}

test "no command gets past the console that has control, and nor does a watcher that leaves" {
  with_sheet(samples.storm, () => {
    _ = start_daemon()
    main_host().run_function(() => {
      var holder = Link.connect(Folder.open("night"))
      holder.ask(:take_control(false))
      expect call("status night") == "ok"
      for command in [
        "go night 1",
        "again night 1 --after-take 1",
        "skip night 1",
        "abort night",
        "hold night",
        "resume night",
      ] {
        expect call(command).ends_with("has control")
      }

      holder.ask(holder.stamped(:hold, uptime()))
    })
  })
}
