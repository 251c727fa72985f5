import ./command { Level }

fn Outbox.text(self) -> Text { @pieces.map(piece => piece.text).join("") }

fn Outbox.news(self) -> Text {
  @pieces.filter(piece => piece.kind is :news).map(piece => piece.text).join("")
}

test "an outbox that overflows ends with a goodbye" {
  var lobby = Lobby { turn_limit: 60s }, tx = Tx.for_test()
  client = lobby.connect()
  for _ in 0..300 { lobby.tell(edit tx, client, "x".repeat(1024)) }
  outbox = lobby.take_outbox(client)
  expect outbox.text() == "x".repeat(256 << 10) + "You fell too far behind. Goodbye.\n"
  expect outbox.is_last
}

test "the clock doesn't end a turn that began after it looked, or mind a room that's gone" {
  var lobby = Lobby { turn_limit: 60s }, tx = Tx.for_test()
  client = lobby.connect()
  for line in ["join arctic ann", "start 1"] { lobby.run(edit tx, client, command.parse(line)) }
  _ = tasks.sleep(60s)
  now = Clock.monotonic()
  expect lobby.overdue_rooms(now) == ["arctic"]

  lobby.run(edit tx, client, each(Command.end, :leave))
  _ = lobby.take_outbox(client)
  lobby.run_timers(edit tx, "arctic", now)
  expect not lobby.has_output(client)
}

type Action =
  | join(is_arctic: Bool)
  | leave
  | reconnect
  | resume(hangs_up_first: Bool)
  | add(Level)
  | remove(Level)
  | start
  | look
  | say
  | shove(u8)
  | swim(u8)
  | end

type Guest = Int where 0 <= it < 5

// A guest's latest connection, and what they were last told to type if they lose it.
data Caller { client: ClientId, resume_line: Text = "resume arctic abcde12345" }

fn Caller.line_for(self, action: Action, who: Guest) -> Text {
  match action {
    :join(is_arctic) => "join {if is_arctic { "arctic" } else { "baffin" }} p{who}"
    :leave | :reconnect => "leave"
    :resume(_) => @resume_line
    :add(level) => "add {level.name}{who} {level.name}"
    :remove(level) => "remove {level.name}{who}"
    :start => "start 1"
    :look => "look p0"
    :say => "say {"x".repeat(252)}"
    :shove(n) => Move.shove(n).line()
    :swim(n) => Move.swim(n).line()
    :end => "end"
  }
}

fn resume_line_in(news: Str) -> Text? {
  prefix = "If you lose your connection, type: "
  (try news.lines().last_where(line => line.starts_with(prefix))).trim_prefix(prefix)
}

fn perform(edit lobby: Lobby, edit tx: Tx, edit callers: [Caller], who: Guest, action: Action) {
  edit caller = callers[who]
  previous = caller.client
  if resume_line_in(lobby.clients.at(previous).outbox.text()) is some(line) {
    caller.resume_line = line
  }

  if action is :reconnect | :resume(true) { lobby.disconnect(edit tx, previous) }
  if action is :reconnect | :resume(_) { caller.client = lobby.connect() }
  request = command.parse(caller.line_for(action, who))
  lobby.run(edit tx, caller.client, request) catch _ {}
  if action is :resume(false) { lobby.disconnect(edit tx, previous) }
}

fn pass_time(edit lobby: Lobby, time: Duration) {
  var tx = Tx.for_test()
  _ = tasks.sleep(time)
  now = Clock.monotonic()
  for room_name in lobby.overdue_rooms(now) { lobby.run_timers(edit tx, room_name, now) }
}

test "no order of commands panics, or leaves anything behind" (steps: List<(Guest, Action)>) {
  var lobby = Lobby { turn_limit: 60s }, tx = Tx.for_test()
  var callers = List.filled_by(5, _ => Caller { client: lobby.connect() })
  opening: List<(Guest, Action)> = [(0, :join(true)), (1, :join(true)), (0, :start)]
  for (who, action) in opening + steps { perform(edit lobby, edit tx, edit callers, who, action) }

  pass_time(edit lobby, 60s)
  for caller in callers { lobby.disconnect(edit tx, caller.client) }
  pass_time(edit lobby, 60s)
  expect lobby.clients.is_empty() and lobby.rooms.is_empty()
}

// A racer who falls too far behind is disconnected, so that mustn't be up to anyone else. Talk
// doesn't count toward that.
test "whatever the others type, and however often, a racer gets only a few screens of news at once" (
  racer: Guest,
  computer: Level?,
  script: List<(Guest, Action)>,
) {
  var lobby = Lobby { turn_limit: 60s }, tx = Tx.for_test()
  var callers = List.filled_by(5, _ => Caller { client: lobby.connect() })
  rival = Guest((racer + 1) % 5)
  for who in [min(racer, rival), max(racer, rival)] {
    perform(edit lobby, edit tx, edit callers, who, :join(true))
  }

  if computer is some(level) {
    for who in [racer, rival] { perform(edit lobby, edit tx, edit callers, who, :add(level)) }
  }

  perform(edit lobby, edit tx, edit callers, racer, :start)
  var sent = lobby.take_outbox(callers[racer].client).text().size
  loop {
    for (who, action) in script {
      if who != racer { perform(edit lobby, edit tx, edit callers, who, action) }
    }

    news = lobby.take_outbox(callers[racer].client).news()
    sent += news.size
    expect sent < 16 << 10
    if news.is_empty() { break }
  }
}

// What the others do while somebody pauses.
type Stretch = burst(Guest, Action, Action) | race(shove: u8) | wait

type RivalCount = Int where 1 <= it <= 3

fn steps_of(stretch: Stretch) -> List<(Guest, Action)> {
  var steps = List<(Guest, Action)>()
  match stretch {
    :burst(who, first, second) => for _ in 0..25 { steps += [(who, first), (who, second)] }
    :race(shove) => for _ in 0..20 {
      for who in 0..5 {
        steps += [(who, :shove(shove)), (who, :swim(shove)), (who, :end)]
      }
    }
    :wait => {}
  }

  steps
}

fn read_everything(edit lobby: Lobby, edit callers: [Caller]) {
  for edit caller in callers {
    if resume_line_in(lobby.take_outbox(caller.client).text()) is some(line) {
      caller.resume_line = line
    }
  }
}

// Returns the lines of news that cy gets, without her key, which is random. If she pauses, it's as
// if her connection were full already, as talk can make it: nothing leaves her outbox.
fn news_for_cy(
  rivals: RivalCount,
  watches: Bool,
  stretches: [Stretch],
  pauses: Bool,
) -> List<Text> {
  var lobby = Lobby { turn_limit: 60s }, tx = Tx.for_test(), news = ""
  var callers = List.filled_by(5, _ => Caller { client: lobby.connect() })
  cy = lobby.connect()
  for who in 0..rivals { perform(edit lobby, edit tx, edit callers, who, :join(true)) }
  if watches { perform(edit lobby, edit tx, edit callers, 0, :start) }
  lobby.run(edit tx, cy, :join("arctic", "cy"))
  for stretch in stretches {
    if stretch is :wait { pass_time(edit lobby, 10s) }
    for (who, action) in steps_of(stretch) + [(0, :start)] {
      perform(edit lobby, edit tx, edit callers, who, action)
      read_everything(edit lobby, edit callers)
      if not pauses { news.add(lobby.take_outbox(cy).news()) }
    }
  }

  news.add(lobby.take_outbox(cy).news())
  news.lines().map(line => Text(line.cut_text("resume arctic").0))
}

test "whatever the others do for most of a minute, somebody who pauses gets the same news" (
  rivals: RivalCount,
  watches: Bool,
  stretches: [Stretch; 5],
) {
  paused = news_for_cy(rivals, watches, stretches, pauses: true)
  kept_up = news_for_cy(rivals, watches, stretches, pauses: false)
  expect paused.last() == kept_up.last()
  expect paused == kept_up
}

fn reply_to(edit lobby: Lobby, client: ClientId, line: Str) -> Text {
  var tx = Tx.for_test()
  _ = lobby.take_outbox(client)
  lobby.run(edit tx, client, command.parse(line)) catch refusal { return "No: {refusal.message}\n" }
  lobby.take_outbox(client).text()
}

test "whoever's connection ends, and whenever, a watcher sees the same race" (
  steps: List<(Guest, Action)>,
  dropped: Guest,
) {
  var lobby = Lobby { turn_limit: 60s }, tx = Tx.for_test()
  var callers = List.filled_by(5, _ => Caller { client: lobby.connect() })
  opening: List<(Guest, Action)> = [(0, :join(true)), (1, :join(true)), (0, :start)]
  for (who, action) in opening { perform(edit lobby, edit tx, edit callers, who, action) }
  watcher = lobby.connect()
  _ = reply_to(edit lobby, watcher, "join arctic watcher")
  for (who, action) in steps { perform(edit lobby, edit tx, edit callers, who, action) }

  before = reply_to(edit lobby, watcher, "look")
  lobby.disconnect(edit tx, callers[dropped].client)
  if before.contains("Waiting for") { expect reply_to(edit lobby, watcher, "look") == before }
}

// Starts a race in a new room, and returns its players.
fn start_race(edit lobby: Lobby, room_name: Str, count: Size) -> List<ClientId> {
  players = List.filled_by(count, _ => lobby.connect())
  for at, player in players { _ = reply_to(edit lobby, player, "join {room_name} p{at}") }
  var tx = Tx.for_test()
  lobby.run(edit tx, players[0], :start(1))
  players
}

// Ends a connection, and returns what another hears of it.
fn news_of_drop(edit lobby: Lobby, dropped: ClientId, hearer: ClientId) -> Text {
  var tx = Tx.for_test()
  _ = lobby.take_outbox(hearer)
  lobby.disconnect(edit tx, dropped)
  lobby.take_outbox(hearer).text()
}

test "a thousand players may be away, and the next forfeits at once" {
  var lobby = Lobby { turn_limit: 60s }, tx = Tx.for_test()
  for i in 0..250 {
    for at, player in start_race(edit lobby, "room{i}", 4) {
      if (i, at) != (0, 0) { lobby.disconnect(edit tx, player) }
    }
  }

  players = start_race(edit lobby, "arctic", 4)
  expect news_of_drop(edit lobby, players[1], players[0]) == "p1 has lost the connection.\n"
  expect news_of_drop(edit lobby, players[2], players[0]) == "p2 leaves.\n"

  // Those who have forfeited no longer count.
  pass_time(edit lobby, 60s)
  expect news_of_drop(edit lobby, players[3], players[0]) == "p3 has lost the connection.\n"
}

test "a connection that has been replaced can't act on a line that was already on its way" {
  var lobby = Lobby { turn_limit: 60s }, tx = Tx.for_test()
  first = lobby.connect()
  second = lobby.connect()
  _ = reply_to(edit lobby, first, "join arctic ann")
  resume = resume_line_in(reply_to(edit lobby, first, "start 1")) else panic("no key was given")
  view = reply_to(edit lobby, first, "look")
  expect reply_to(edit lobby, second, resume) == "ann is back.\n{view}"

  lobby.run(edit tx, first, command.parse(each(resume, "end", "leave", "quit")))
  lobby.disconnect(edit tx, first)
  expect not lobby.has_output(second)
  expect reply_to(edit lobby, second, "look") == view
}

type Seat = Int where 0 <= it < 3
type Pause = Int where 0 <= it < 4  // in even steps, so that deadlines often coincide
type Move = shove(u8) | swim(u8) | end
type Mishap = play(Move) | hang_up | resume | guess | quit | pause(Pause)
type Presence = connected | away(seconds: Int) | gone

fn Move.line(self) -> Text {
  match self {
    :shove(n) => "shove {Char('a' + n / 4 % 14)} {"nesw"[n % 4..n % 4 + 1]}"
    :swim(n) => "swim {1 + n % 3} {Char('a' + n / 3 % 10)}{1 + n / 30 % 2}"
    :end => "end"
  }
}

// Three players race in `shaky`, where they drop and resume. The same race is run in `steady`,
// where nobody's connection ends, and a player types leave when the ticket's rules say that they
// forfeit. One who's put out of `steady` for missed turns has to be put out of `shaky` too.
test "a race with drops and resumes is the race without them, and keys stay private" (
  steps: List<(Seat, Mishap)>,
) {
  var shaky = Lobby { turn_limit: 60s }, steady = Lobby { turn_limit: 60s }, tx = Tx.for_test()
  var players = start_race(edit shaky, "arctic", 3)
  twins = start_race(edit steady, "arctic", 3)
  resume_lines = players.map(player => {
    resume_line_in(shaky.clients.at(player).outbox.text()) else panic("no key was given")
  })

  watcher = shaky.connect()
  twin_watcher = steady.connect()
  _ = reply_to(edit shaky, watcher, "join arctic watcher")
  _ = reply_to(edit steady, twin_watcher, "join arctic watcher")
  var presence = List.filled(3, Presence.connected), resumes = [0; 3]
  for (seat, mishap) in steps {
    match mishap {
      :play(move) if presence[seat] is :connected => {
        line = move.line()
        expect reply_to(edit shaky, players[seat], line) == reply_to(edit steady, twins[seat], line)
      }
      :hang_up if presence[seat] is :connected => {
        shaky.disconnect(edit tx, players[seat])
        presence[seat] = :away(0)
      }
      :resume if resumes[seat] < 20 => {  // The limit has a test of its own.
        newcomer = shaky.connect()
        reply = reply_to(edit shaky, newcomer, resume_lines[seat])
        if presence[seat] is :gone {
          expect reply.starts_with("No: that key doesn't fit")
          continue
        }

        expect reply == "p{seat} is back.\n" + reply_to(edit steady, twins[seat], "look")
        if presence[seat] is :connected { expect shaky.take_outbox(players[seat]).is_last }
        players[seat] = newcomer
        presence[seat] = :connected
        resumes[seat] += 1
      }
      :guess => expect reply_to(edit shaky, shaky.connect(), "resume arctic p{seat}")
        .starts_with("No: that key doesn't fit")
      :quit if presence[seat] is :connected => {
        _ = reply_to(edit shaky, players[seat], "quit")
        _ = reply_to(edit steady, twins[seat], "leave")
        presence[seat] = :gone
      }
      :pause(count) => for _ in 0..count {
        pass_time(edit shaky, 20s)
        pass_time(edit steady, 0s)
        for at, edit state in presence {
          if steady.clients.at(twins[at]).room is none { state = :gone }
          :away(seconds) = state else continue
          state = if seconds + 20 < 60 { :away(seconds + 20) } else { :gone }
          if state is :gone { _ = reply_to(edit steady, twins[at], "leave") }
        }
      }
      else => {}
    }

    shaky.clients.each((client, state) => {
      // Only the watcher and each player's latest connection are in the room.
      owner = players.find(client)
      is_playing = owner is some(at) and presence[at] is :connected
      expect (state.room is not none) == (is_playing or client == watcher)
      for at, line in resume_lines {
        expect owner == at or not state.outbox.text().contains(line.last_bytes(10))
      }
    })

    view = reply_to(edit steady, twin_watcher, "look")
    if view.contains("The race is over.") { break }
    expect reply_to(edit shaky, watcher, "look") == view
  }
}

// Between changes, every room has a person in it, and no race is waiting for a computer.
fn expect_no_computer_in_charge(lobby: Lobby) {
  lobby.rooms.each((_, place) => {
    expect place.has_person()
    var untouched = copy place
    expect untouched.play_computers().is_empty()
  })
}

test "however a computer's turn comes it's played, and no room outlasts its last person" (
  level: Level,
  moves_first: Bool,
  steps: List<(Guest, Action?)>,
) {
  var lobby = Lobby { turn_limit: 60s }, tx = Tx.for_test()
  var callers = List.filled_by(5, _ => Caller { client: lobby.connect() })
  opening: List<(Guest, Action?)> = [
    (0, :join(true)),
    (0, :add(level)),
    (1, :join(true)),
    (0, if moves_first { :leave } else { :look }),
    (1, :start),
  ]

  for (who, step) in opening + steps {
    if step is some(action) {
      perform(edit lobby, edit tx, edit callers, who, action)
    } else {
      pass_time(edit lobby, 30s)
    }

    expect_no_computer_in_charge(lobby)
  }

  for caller in callers { lobby.disconnect(edit tx, caller.client) }
  pass_time(edit lobby, 60s)
  expect lobby.rooms.is_empty()
}

test "a race with computers is the same, however long its person takes and however she resumes" (
  seed: Seed,
  levels: [Level; 2],
  turns: [(u8, Pause, Bool); 3],
) {
  var slow = Lobby { turn_limit: 300s }, quick = Lobby { turn_limit: 60s }, tx = Tx.for_test()
  var ann = slow.connect(), resume_line = ""
  twin = quick.connect()
  for line in [
    "join arctic ann",
    "add hal {levels[0].name}",
    "add ivy {levels[1].name}",
    "start {seed}",
  ] {
    resume_line = resume_line_in(reply_to(edit slow, ann, line)) else ""
    _ = reply_to(edit quick, twin, line)
  }

  for (shove, pause, drops) in turns {
    if drops { slow.disconnect(edit tx, ann) }
    pass_time(edit slow, 20s * pause)
    if drops {
      ann = slow.connect()
      _ = reply_to(edit slow, ann, resume_line)
    }

    for line in [Caller { client: ann }.line_for(:shove(shove), 0), "end"] {
      expect reply_to(edit slow, ann, line) == reply_to(edit quick, twin, line)
    }
  }
}

// A turn in which its player does something that's no move, and then perhaps tries one.
type Aside = say | look | preview | resume | hang_up_late
data Turn { aside: Aside, move: Move?, is_watched: Bool }

// The rows are counted here from the replies alone.
test "a player is put out at their third or later missed turn in a row, if anyone else is there" (
  count: RivalCount,
  has_computer: Bool,
  turns: [Turn; 10],
) {
  var lobby = Lobby { turn_limit: 60s }, tx = Tx.for_test()
  var players = List.filled_by(count, _ => lobby.connect())
  watcher = lobby.connect()
  for at, player in players { _ = reply_to(edit lobby, player, "join arctic p{at}") }
  if has_computer and count < 3 { _ = reply_to(edit lobby, players[0], "add hal") }
  lobby.run(edit tx, players[0], :start(1))
  resume_lines = players.map(player => {
    resume_line_in(lobby.take_outbox(player).text()) else panic("no key was given")
  })

  var racing = List.filled_by(count, seat => seat), rows = [0; 3]
  days = if has_computer { 5 } else { 10 }  // A whale can't cross the sea in five.
  for day in 0..days {
    for seat in copy racing {
      Turn { aside, move, is_watched } = turns[(day + 3 * seat) % 10]
      _ = reply_to(edit lobby, watcher, if is_watched { "join arctic wes" } else { "leave" })
      match aside {
        :say => _ = reply_to(edit lobby, players[seat], "say hm")
        :look => _ = reply_to(edit lobby, players[seat], "look")
        :preview => _ = reply_to(edit lobby, players[seat], "try m w")
        :resume => {
          players[seat] = lobby.connect()
          expect reply_to(edit lobby, players[seat], resume_lines[seat]).contains("is back.")
        }
        :hang_up_late => {}
      }

      has_moved = move is some(tried)
        and not reply_to(edit lobby, players[seat], tried.line()).starts_with("No:")
      rows[seat] = if has_moved { 0 } else { rows[seat] + 1 }
      if move is some(:end) { continue }

      pass_time(edit lobby, 59s)
      if aside is :hang_up_late { lobby.disconnect(edit tx, players[seat]) }
      others = racing.filter(other => other != seat).map(other => players[other])
        + if is_watched { [watcher] } else { [] }
      for other in others { _ = lobby.take_outbox(other) }
      pass_time(edit lobby, 1s)

      is_out = rows[seat] >= 3 and not others.is_empty()
      for other in others {
        expect lobby.take_outbox(other).text().lines().first()
          == if is_out { "p{seat} leaves." } else { "p{seat} is out of time." }
      }

      if aside is :hang_up_late {
        players[seat] = lobby.connect()
        expect reply_to(edit lobby, players[seat], resume_lines[seat]).starts_with("No:") == is_out
      } else {
        expect lobby.take_outbox(players[seat]).text().contains("missed too many") == is_out
        expect reply_to(edit lobby, players[seat], "look").contains("aren't in a room") == is_out
      }

      if is_out { racing.retain(other => other != seat) }
    }
  }
}

type LineCount = Int where 1 <= it <= 12
type Chatter = say(LineCount) | say_key | rejoin | resume | next_race | pause(Pause)

// The model is just the times of each person's accepted lines.
test "each person is heard for ten lines in any thirty seconds, whatever anyone does meanwhile" (
  steps: [(Seat, Chatter); 10],
) {
  var lobby = Lobby { turn_limit: 60s }, tx = Tx.for_test()
  var people = start_race(edit lobby, "arctic", 3), resume_lines = List<Text?>.filled(3, none)
  var said_at = List.filled(3, List<Int>()), seconds = 0
  for (seat, chatter) in steps {
    for at, person in people {
      resume_lines[at] = resume_line_in(lobby.take_outbox(person).text()) else resume_lines[at]
    }

    match chatter {
      :say(count) => for _ in 0..count {
        is_allowed = said_at[seat].count(then => seconds - then < 30) < 10
        if is_allowed { said_at[seat].push(seconds) }
        heard = if is_allowed { "p{seat} says: hi\n" } else { "" }
        expect reply_to(edit lobby, people[seat], "say hi")
          == if is_allowed { heard } else { "No: you've said too much. Try again shortly.\n" }
        for other in people {
          if other != people[seat] { expect lobby.take_outbox(other).text() == heard }
        }
      }
      :say_key => if resume_lines[seat] is some(line) {
        expect reply_to(edit lobby, people[seat], "say {line}").contains("has your key in it")
      }
      :rejoin => {
        for line in ["leave", "join arctic p{seat}"] {
          _ = reply_to(edit lobby, people[seat], line)
        }

        said_at[seat].clear()
        resume_lines[seat] = none
      }
      :resume => if resume_lines[seat] is some(line) {
        lobby.disconnect(edit tx, people[seat])
        people[seat] = lobby.connect()
        expect reply_to(edit lobby, people[seat], line).starts_with("p{seat} is back.")
      }
      :next_race => {
        while people.any(person => lobby.rooms.at("arctic").is_racer(person)) {
          for person in people { _ = reply_to(edit lobby, person, "end") }
        }

        lobby.run(edit tx, people[seat], :start(1))
      }
      :pause(count) => {
        _ = tasks.sleep(10s * count)
        seconds += 10 * count
      }
    }
  }
}
