// These lines are what the consoles and commands of earlier versions send.
const from_frozen_console = `{"call":[{"go":"1"},900,{"earliest":900,"latest":1500}]}`
const from_console = `{"call":[{"go":"1"},900,{"earliest":1000,"latest":1000}]}`
const from_command = `{"call":[{"abort":null},2000,null]}`

test "a request is sent and read as it has always been" {
  (line, request) = each(
    (from_frozen_console, Request.call(:go("1"), Given.between(900ms, 1500ms))),
    (from_console, Request.call(:go("1"), Given.between(900ms, 1s))),
    (`{"take_control":true}`, Request.take_control(true)),
  )

  expect request.line() == "{line}\n" and Request.parse(line) == request
}

expect Request.parse(from_command) == :call(:abort(none), Given.exactly(2s))
