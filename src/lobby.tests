test "an outbox that overflows ends with a goodbye" {
  var lobby = Lobby { turn_limit: 60s }, tx = Tx.for_test()
  client = lobby.connect()
  for _ in 0..100 { lobby.tell(edit tx, client, "x".repeat(1024)) }
  expect lobby.take_outbox(client)
    == Outbox { text: "x".repeat(64 << 10) + "You fell too far behind. Goodbye.\n", is_last: true }
}

test "the clock doesn't end a turn that began after it looked, or mind a room that's gone" {
  var lobby = Lobby { turn_limit: 60s }, tx = Tx.for_test()
  client = lobby.connect()
  for line in ["join arctic ann", "start 1"] { lobby.run(edit tx, client, command.parse(line)) }
  _ = tasks.sleep(60s)
  now = Clock.monotonic()
  expect lobby.overdue_rooms(now) == ["arctic"]

  lobby.run(edit tx, client, each(Command.end, :leave))
  _ = lobby.take_outbox(client)
  lobby.run_timers(edit tx, "arctic", now)
  expect not lobby.has_output(client)
}

type Action = join(is_arctic: Bool) | leave | reconnect | start | look | shove(u8) | swim(u8) | end
type Guest = Int where 0 <= it < 5

fn command_for(action: Action, who: Guest) -> Text {
  match action {
    :join(is_arctic) => "join {if is_arctic { "arctic" } else { "baffin" }} p{who}"
    :leave | :reconnect => "leave"
    :start => "start 1"
    :look => "look p0"
    :shove(n) => "shove {Char('a' + n / 4 % 14)} {"nesw"[n % 4..n % 4 + 1]}"
    :swim(n) => "swim {1 + n % 3} {Char('a' + n / 3 % 10)}{1 + n / 30 % 2}"
    :end => "end"
  }
}

fn perform(edit lobby: Lobby, edit tx: Tx, edit clients: [ClientId], who: Guest, action: Action) {
  if action is :reconnect {
    lobby.disconnect(edit tx, clients[who])
    clients[who] = lobby.connect()
  } else {
    request = command.parse(command_for(action, who))
    lobby.run(edit tx, clients[who], request) catch _ {}
  }
}

fn pass_time(edit lobby: Lobby, time: Duration) {
  var tx = Tx.for_test()
  _ = tasks.sleep(time)
  now = Clock.monotonic()
  for room_name in lobby.overdue_rooms(now) { lobby.run_timers(edit tx, room_name, now) }
}

test "no order of commands panics, or leaves anything behind" (steps: List<(Guest, Action)>) {
  var lobby = Lobby { turn_limit: 60s }, tx = Tx.for_test()
  var clients = List.filled_by(5, _ => lobby.connect())
  opening: List<(Guest, Action)> = [(0, :join(true)), (1, :join(true)), (0, :start)]
  for (who, action) in opening + steps { perform(edit lobby, edit tx, edit clients, who, action) }

  pass_time(edit lobby, 60s)
  for client in clients { lobby.disconnect(edit tx, client) }
  pass_time(edit lobby, 60s)
  expect lobby.clients.is_empty() and lobby.rooms.is_empty()
}

// A racer who falls too far behind is disconnected, so that mustn't be up to anyone else.
test "whatever the others type, and however often, a racer is sent only a few screens at once" (
  racer: Guest,
  script: List<(Guest, Action)>,
) {
  var lobby = Lobby { turn_limit: 60s }, tx = Tx.for_test()
  var clients = List.filled_by(5, _ => lobby.connect())
  rival = Guest((racer + 1) % 5)
  for who in [min(racer, rival), max(racer, rival)] {
    perform(edit lobby, edit tx, edit clients, who, :join(true))
  }

  perform(edit lobby, edit tx, edit clients, racer, :start)
  var sent = lobby.take_outbox(clients[racer]).text.size
  loop {
    for (who, action) in script {
      if who != racer { perform(edit lobby, edit tx, edit clients, who, action) }
    }

    news = lobby.take_outbox(clients[racer]).text
    sent += news.size
    expect sent < 16 << 10
    if news == "" { break }
  }
}

fn reply_to(edit lobby: Lobby, client: ClientId, line: Str) -> Text {
  var tx = Tx.for_test()
  _ = lobby.take_outbox(client)
  lobby.run(edit tx, client, command.parse(line)) catch refusal { return "No: {refusal.message}\n" }
  lobby.take_outbox(client).text
}

test "whoever's connection ends, and whenever, a watcher sees the same race" (
  steps: List<(Guest, Action)>,
  dropped: Guest,
) {
  var lobby = Lobby { turn_limit: 60s }, tx = Tx.for_test()
  var clients = List.filled_by(5, _ => lobby.connect())
  opening: List<(Guest, Action)> = [(0, :join(true)), (1, :join(true)), (0, :start)]
  for (who, action) in opening { perform(edit lobby, edit tx, edit clients, who, action) }
  watcher = lobby.connect()
  _ = reply_to(edit lobby, watcher, "join arctic watcher")
  for (who, action) in steps { perform(edit lobby, edit tx, edit clients, who, action) }

  before = reply_to(edit lobby, watcher, "look")
  lobby.disconnect(edit tx, clients[dropped])
  if before.contains("Waiting for") { expect reply_to(edit lobby, watcher, "look") == before }
}

// Starts a race of four in a new room, and returns its players.
fn start_four(edit lobby: Lobby, room_name: Str) -> List<ClientId> {
  players = List.filled_by(4, _ => lobby.connect())
  for at, player in players { _ = reply_to(edit lobby, player, "join {room_name} p{at}") }
  _ = reply_to(edit lobby, players[0], "start 1")
  players
}

// Ends a connection, and returns what another hears of it.
fn news_of_drop(edit lobby: Lobby, dropped: ClientId, hearer: ClientId) -> Text {
  var tx = Tx.for_test()
  _ = lobby.take_outbox(hearer)
  lobby.disconnect(edit tx, dropped)
  lobby.take_outbox(hearer).text
}

test "a thousand players may be away, and the next forfeits at once" {
  var lobby = Lobby { turn_limit: 60s }, tx = Tx.for_test()
  for i in 0..250 {
    for at, player in start_four(edit lobby, "room{i}") {
      if (i, at) != (0, 0) { lobby.disconnect(edit tx, player) }
    }
  }

  players = start_four(edit lobby, "arctic")
  expect news_of_drop(edit lobby, players[1], players[0]) == "p1 has lost the connection.\n"
  expect news_of_drop(edit lobby, players[2], players[0]) == "p2 leaves.\n"

  // Those who have forfeited no longer count.
  pass_time(edit lobby, 60s)
  expect news_of_drop(edit lobby, players[3], players[0]) == "p3 has lost the connection.\n"
}

test "a connection that has been replaced can't act on a line that was already on its way" {
  var lobby = Lobby { turn_limit: 60s }, tx = Tx.for_test()
  first = lobby.connect()
  second = lobby.connect()
  _ = reply_to(edit lobby, first, "join arctic ann")
  resume = resume_line_in(reply_to(edit lobby, first, "start 1")) else panic("no key was given")
  view = reply_to(edit lobby, first, "look")
  expect reply_to(edit lobby, second, resume) == "ann is back.\n{view}"

  lobby.run(edit tx, first, command.parse(each(resume, "end", "leave", "quit")))
  lobby.disconnect(edit tx, first)
  expect not lobby.has_output(second)
  expect reply_to(edit lobby, second, "look") == view
}

fn resume_line_in(news: Str) -> Text? {
  (_, rest) = news.cut_text("If you lose your connection, type: ")
  (try rest).lines()[0]
}
