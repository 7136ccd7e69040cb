// This is what the keepers that are already running say.
const started = `{"limit_at":5000}` + "\n"
const stopping = `{"limit_at":5000,"stopping":"limit"}` + "\n"
const stopped = `{"outcome":{"stopped":["limit",{"code":0}]},"at":7000}`

const progress = Progress { limit_at: 5s, stopping: :limit }
const ending = Ending { outcome: :stopped(:limit, :code(0)), at: 7s }

test "a keeper says what keepers always have" {
  said: List<News> = [
    :progress(Progress { limit_at: 5s }),
    :on,
    :progress(progress),
    :ending(ending),
  ]
  expect said.map(news => news.text()) == [started, "+", stopping, stopped]
}

test "a keeper is understood, wherever its news is split" {
  said = "{started}+{stopping}{stopped}"
  split = each(0..=said.size)
  var heard = Heard.of_found_keeper()
  is_on_at_first = heard.add(said[..split])
  expect heard.add(said[split..]) != is_on_at_first
  expect heard.progress == progress and heard.is_unfinished() and heard.ending() == ending
}

test "an older keeper is understood, though it says nothing of its progress" {
  var heard = Heard.of_found_keeper()
  expect heard.add("+") and not heard.is_unfinished() and heard.ending() is none
  expect not heard.add(stopped) and heard.progress is none and heard.ending() == ending
}
