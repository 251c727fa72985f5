import ./command { Level }

fn Outbox.text(self) -> Text { @pieces.map(piece => piece.text).join("") }

fn Outbox.news(self) -> Text {
  @pieces.filter(piece => piece.kind is :news).map(piece => piece.text).join("")
}

// A guest's latest connection, and what they were last told to type if they lose it.
data Caller { client: ClientId, resume_line: Text? = none }

// A lobby and its guests, who go by number. Guest 0 joins as p0, and so on.
type Party { lobby: Lobby, callers: List<Caller> }

fn Party.new(count: Size, turn_limit: Duration = 60s) -> Party {
  var lobby = Lobby { turn_limit }
  callers = List.filled_by(count, _ => Caller { client: lobby.connect() })
  Party { lobby, callers }
}

fn Party.client(self, who: Int) -> ClientId { @callers[who].client }

fn Party.resume_line(self, who: Int) -> Text {
  @callers[who].resume_line else panic("no key was given")
}

// Types a line, and leaves all that's sent unread.
fn Party.send(edit self, who: Int, line: Str) fails Refusal {
  var tx = Tx.for_test()
  request = command.parse(line) catch _ { panic("a test mistyped a line") }
  @lobby.run(edit tx, @client(who), request)
  if request is :start(_) { @note_keys() }
}

fn Party.note_keys(edit self) {
  prefix = "If you lose your connection, type: "
  for edit caller in @callers {
    unread = (@lobby.clients.get(caller.client) else continue).outbox.text()
    if unread.lines().last_where(line => line.starts_with(prefix)) is some(line) {
      caller.resume_line = line.trim_prefix(prefix)
    }
  }
}

fn Party.read(edit self, who: Int) -> Outbox { @lobby.take_outbox(@client(who)) }

fn Party.catch_up(edit self, guests: [Int]) {
  for who in guests { _ = @read(who) }
}

fn Party.reply_to(edit self, who: Int, line: Str) -> Text {
  @catch_up([who])
  @send(who, line) catch refusal { return "No: {refusal.message}\n" }
  @read(who).text()
}

// Gives a guest a new connection, and leaves their old one as it is.
fn Party.connect(edit self, who: Int) { @callers[who].client = @lobby.connect() }

fn Party.disconnect(edit self, client: ClientId) {
  var tx = Tx.for_test()
  @lobby.disconnect(edit tx, client)
}

fn Party.hang_up(edit self, who: Int) { @disconnect(@client(who)) }

// Returns the reply, on a new connection.
fn Party.resume(edit self, who: Int) -> Text {
  @connect(who)
  @reply_to(who, @resume_line(who))
}

fn Party.gather(edit self, guests: [Int], room_name: Str = "arctic") {
  for who in guests { @send(who, "join {room_name} p{who}") }
}

fn Party.start_race(edit self, guests: [Int], room_name: Str = "arctic") {
  @gather(guests, room_name)
  @send(guests[0], "start 1")
}

fn Party.pass_time(edit self, time: Duration) {
  var tx = Tx.for_test()
  _ = tasks.sleep(time)
  now = Clock.monotonic()
  for room_name in @lobby.overdue_rooms(now) { @lobby.run_timers(edit tx, room_name, now) }
}

// Ends a connection, and returns what another hears of it.
fn Party.news_of_drop(edit self, dropped: Int, hearer: Int) -> Text {
  @catch_up([hearer])
  @hang_up(dropped)
  @read(hearer).text()
}

fn first_guests(count: Size) -> List<Int> { List.filled_by(count, who => who) }

// What the tests draw.

type Guest = Int where 0 <= it < 5
const onlooker = 5  // This guest takes none of the drawn actions.

type Seat = Int where 0 <= it < 3
type PlayerCount = Int where 1 <= it <= 3
type Pause = Int where 0 <= it < 4  // in even steps, so that deadlines often coincide
type Move = shove(u8) | swim(u8) | end

fn Move.line(self) -> Text {
  match self {
    :shove(n) => "shove {Char('a' + n / 4 % 14)} {"nesw"[n % 4..n % 4 + 1]}"
    :swim(n) => "swim {1 + n % 3} {Char('a' + n / 3 % 10)}{1 + n / 30 % 2}"
    :end => "end"
  }
}

type Action =
  | join(is_arctic: Bool)
  | leave
  | reconnect
  | resume(hangs_up_first: Bool)
  | add(Level)
  | remove(Level)
  | start
  | look
  | say
  | shove(u8)
  | swim(u8)
  | end

fn Party.line_for(self, who: Guest, action: Action) -> Text {
  match action {
    :join(is_arctic) => "join {if is_arctic { "arctic" } else { "baffin" }} p{who}"
    :leave | :reconnect => "leave"
    :resume(_) => @callers[who].resume_line else "resume arctic abcde12345"
    :add(level) => "add {level.name}{who} {level.name}"
    :remove(level) => "remove {level.name}{who}"
    :start => "start 1"
    :look => "look p0"
    :say => "say {"x".repeat(252)}"
    :shove(n) => Move.shove(n).line()
    :swim(n) => Move.swim(n).line()
    :end => "end"
  }
}

// Sends a drawn action's line, which may well be refused.
fn Party.attempt(edit self, who: Guest, action: Action) {
  previous = @client(who)
  if action is :reconnect | :resume(true) { @disconnect(previous) }
  if action is :reconnect | :resume(_) { @connect(who) }
  @send(who, @line_for(who, action)) catch _ {}
  if action is :resume(false) { @disconnect(previous) }
}

// Any commands at all.

test "no order of commands panics, or leaves anything behind" (steps: List<(Guest, Action)>) {
  var party = Party(5)
  party.start_race([0, 1])
  for (who, action) in steps { party.attempt(who, action) }

  party.pass_time(60s)
  for who in 0..5 { party.hang_up(who) }
  party.pass_time(60s)
  expect party.lobby.clients.is_empty() and party.lobby.rooms.is_empty()
}

// Timers.

test "the clock doesn't end a turn that began after it looked, or mind a room that's gone" {
  var party = Party(1), tx = Tx.for_test()
  party.start_race([0])
  _ = tasks.sleep(60s)
  now = Clock.monotonic()
  expect party.lobby.overdue_rooms(now) == ["arctic"]

  party.send(0, each("end", "leave"))
  party.catch_up([0])
  party.lobby.run_timers(edit tx, "arctic", now)
  expect not party.lobby.has_output(party.client(0))
}

// A turn in which its player does something that's no move, and then perhaps tries one.
type Aside = say | look | preview | resume | hang_up_late
data Turn { aside: Aside, move: Move?, is_watched: Bool }

// The rows are counted here from the replies alone.
test "a player is put out at their third or later missed turn in a row, if anyone else is there" (
  count: PlayerCount,
  has_computer: Bool,
  turns: [Turn; 10],
) {
  var party = Party(6), racing = first_guests(count), rows = [0; 3]
  party.gather(racing)
  if has_computer and count < 3 { party.send(0, "add hal") }
  party.send(0, "start 1")

  days = if has_computer { 5 } else { 10 }  // A whale can't cross the sea in five.
  for day in 0..days {
    for seat in copy racing {
      Turn { aside, move, is_watched } = turns[(day + 3 * seat) % 10]
      _ = party.reply_to(onlooker, if is_watched { "join arctic wes" } else { "leave" })
      match aside {
        :say => _ = party.reply_to(seat, "say hm")
        :look => _ = party.reply_to(seat, "look")
        :preview => _ = party.reply_to(seat, "try m w")
        :resume => expect party.resume(seat).contains("is back.")
        :hang_up_late => {}
      }

      has_moved = move is some(tried) and not party.reply_to(seat, tried.line()).starts_with("No:")
      rows[seat] = if has_moved { 0 } else { rows[seat] + 1 }
      if move is some(:end) { continue }

      party.pass_time(59s)
      if aside is :hang_up_late { party.hang_up(seat) }
      others = racing.filter(other => other != seat) + if is_watched { [onlooker] } else { [] }
      party.catch_up(others)
      party.pass_time(1s)

      is_out = rows[seat] >= 3 and not others.is_empty()
      for other in others {
        expect party.read(other).text().lines().first()
          == if is_out { "p{seat} leaves." } else { "p{seat} is out of time." }
      }

      if aside is :hang_up_late {
        expect party.resume(seat).starts_with("No:") == is_out
      } else {
        expect party.read(seat).text().contains("missed too many") == is_out
        expect party.reply_to(seat, "look").contains("aren't in a room") == is_out
      }

      if is_out { racing.retain(other => other != seat) }
    }
  }
}

// Dropping and resuming.

test "whoever's connection ends, and whenever, a watcher sees the same race" (
  steps: List<(Guest, Action)>,
  dropped: Guest,
) {
  var party = Party(6)
  party.start_race([0, 1])
  party.gather([onlooker])
  for (who, action) in steps { party.attempt(who, action) }

  before = party.reply_to(onlooker, "look")
  party.hang_up(dropped)
  if before.contains("Waiting for") { expect party.reply_to(onlooker, "look") == before }
}

test "a thousand players may be away, and the next forfeits at once" {
  var party = Party(1004)
  for i in 1..=250 {
    party.start_race(List.filled_by(4, at => 4 * i + at), "room{i}")
  }

  for who in 5..1004 { party.hang_up(who) }

  party.start_race([0, 1, 2, 3])
  expect party.news_of_drop(1, hearer: 0) == "p1 has lost the connection.\n"
  expect party.news_of_drop(2, hearer: 0) == "p2 leaves.\n"

  // Those who have forfeited no longer count.
  party.pass_time(60s)
  expect party.news_of_drop(3, hearer: 0) == "p3 has lost the connection.\n"
}

test "a connection that has been replaced can't act on a line that was already on its way" {
  var party = Party(2)
  party.start_race([0])
  resume = party.resume_line(0)
  view = party.reply_to(0, "look")
  expect party.reply_to(1, resume) == "p0 is back.\n{view}"

  party.send(0, each(resume, "end", "leave", "quit"))
  party.hang_up(0)
  expect not party.lobby.has_output(party.client(1))
  expect party.reply_to(1, "look") == view
}

type Mishap = play(Move) | hang_up | resume | guess | quit | pause(Pause)
type Presence = connected | away(seconds: Int) | gone

// Three players race in `shaky`, where they drop and resume. The same race is run in `steady`,
// where nobody's connection ends, and a player types leave once their twin has quit or been away
// for the length of a turn. One who's put out of `steady` for missed turns has to be put out of
// `shaky` too.
test "a race with drops and resumes is the race without them, and keys stay private" (
  steps: List<(Seat, Mishap)>,
) {
  var shaky = Party(6)
  shaky.start_race([0, 1, 2])
  shaky.gather([onlooker])
  var steady = Party(6)
  steady.start_race([0, 1, 2])
  steady.gather([onlooker])

  stranger = 3
  var presence = List.filled(3, Presence.connected), resumes = [0; 3]
  for (seat, mishap) in steps {
    match mishap {
      :play(move) if presence[seat] is :connected =>
        expect shaky.reply_to(seat, move.line()) == steady.reply_to(seat, move.line())
      :hang_up if presence[seat] is :connected => {
        shaky.hang_up(seat)
        presence[seat] = :away(0)
      }
      :resume if presence[seat] is :gone => expect shaky.reply_to(stranger, shaky.resume_line(seat))
        .starts_with("No: that key doesn't fit")
      :resume if resumes[seat] < 20 => {  // The limit has a test of its own.
        previous = shaky.client(seat)
        expect shaky.resume(seat) == "p{seat} is back.\n" + steady.reply_to(seat, "look")
        if presence[seat] is :connected { expect shaky.lobby.take_outbox(previous).is_last }
        presence[seat] = :connected
        resumes[seat] += 1
      }
      :guess => expect shaky.reply_to(stranger, "resume arctic p{seat}")
        .starts_with("No: that key doesn't fit")
      :quit if presence[seat] is :connected => {
        _ = shaky.reply_to(seat, "quit")
        _ = steady.reply_to(seat, "leave")
        presence[seat] = :gone
      }
      :pause(count) => for _ in 0..count {
        shaky.pass_time(20s)
        steady.pass_time(0s)
        for at, edit state in presence {
          if steady.lobby.clients.at(steady.client(at)).room is none { state = :gone }
          :away(seconds) = state else continue
          state = if seconds + 20 < 60 { :away(seconds + 20) } else { :gone }
          if state is :gone { _ = steady.reply_to(at, "leave") }
        }
      }
      else => {}
    }

    shaky.lobby.clients.each((client, state) => {
      // Only the watcher and each player's latest connection are in the room.
      owner = shaky.callers[..3].find_where(caller => caller.client == client)
      is_playing = owner is some(at) and presence[at] is :connected
      expect (state.room is not none) == (is_playing or client == shaky.client(onlooker))
      for at in 0..3 {
        expect owner == at or not state.outbox.text().contains(shaky.resume_line(at).last_bytes(10))
      }
    })

    view = steady.reply_to(onlooker, "look")
    if view.contains("The race is over.") { break }
    expect shaky.reply_to(onlooker, "look") == view
  }
}

// Computers.

test "however a computer's turn comes it's played, and no room outlasts its last person" (
  level: Level,
  moves_first: Bool,
  steps: List<(Guest, Action?)>,
) {
  var party = Party(5)
  opening: List<(Guest, Action?)> = [
    (0, :join(true)),
    (0, :add(level)),
    (1, :join(true)),
    (0, if moves_first { :leave } else { :look }),
    (1, :start),
  ]

  for (who, step) in opening + steps {
    if step is some(action) { party.attempt(who, action) } else { party.pass_time(30s) }

    // Between changes, every room has a person in it, and no race is waiting for a computer.
    party.lobby.rooms.each((_, place) => {
      expect place.has_person()
      var untouched = copy place
      expect untouched.play_computers().is_empty()
    })
  }

  for who in 0..5 { party.hang_up(who) }
  party.pass_time(60s)
  expect party.lobby.rooms.is_empty()
}

test "a race with computers is the same, however long its person takes and however she resumes" (
  seed: Seed,
  levels: [Level; 2],
  turns: [(u8, Pause, Bool); 3],
) {
  var slow = Party(1, turn_limit: 300s), quick = Party(1)
  for line in [
    "join arctic ann",
    "add hal {levels[0].name}",
    "add ivy {levels[1].name}",
    "start {seed}",
  ] {
    slow.send(0, line)
    quick.send(0, line)
  }

  for (shove, pause, drops) in turns {
    if drops { slow.hang_up(0) }
    slow.pass_time(20s * pause)
    if drops { _ = slow.resume(0) }
    for move in [Move.shove(shove), :end] {
      expect slow.reply_to(0, move.line()) == quick.reply_to(0, move.line())
    }
  }
}

// Talk.

type LineCount = Int where 1 <= it <= 12
type Chatter = say(LineCount) | say_key | rejoin | resume | next_race | pause(Pause)

// The model is just the times of each person's accepted lines.
test "each person is heard for ten lines in any thirty seconds, whatever anyone does meanwhile" (
  steps: [(Seat, Chatter); 10],
) {
  people = first_guests(3)
  var party = Party(3), said_at = List.filled(3, List<Int>()), seconds = 0
  party.start_race(people)
  for (seat, chatter) in steps {
    party.catch_up(people)
    match chatter {
      :say(count) => for _ in 0..count {
        is_allowed = said_at[seat].count(then => seconds - then < 30) < 10
        if is_allowed { said_at[seat].push(seconds) }
        heard = if is_allowed { "p{seat} says: hi\n" } else { "" }
        expect party.reply_to(seat, "say hi")
          == if is_allowed { heard } else { "No: you've said too much. Try again shortly.\n" }
        for other in people {
          if other != seat { expect party.read(other).text() == heard }
        }
      }
      :say_key => if party.callers[seat].resume_line is some(line) {
        expect party.reply_to(seat, "say {line}").contains("has your key in it")
      }
      :rejoin => {
        party.send(seat, "leave")
        party.gather([seat])
        said_at[seat].clear()
        party.callers[seat].resume_line = none
      }
      :resume => if party.callers[seat].resume_line is not none {
        party.hang_up(seat)
        expect party.resume(seat).starts_with("p{seat} is back.")
      }
      :next_race => {
        while people.any(who => party.lobby.rooms.at("arctic").is_racer(party.client(who))) {
          for who in people { _ = party.reply_to(who, "end") }
        }

        party.send(seat, "start 1")
      }
      :pause(count) => {
        _ = tasks.sleep(10s * count)
        seconds += 10 * count
      }
    }
  }
}

// Falling behind.

// A racer who falls too far behind is disconnected, so that mustn't be up to anyone else. Talk
// doesn't count toward that.
test "whatever the others type, and however often, a racer gets only a few screens of news at once" (
  racer: Guest,
  computer: Level?,
  script: List<(Guest, Action)>,
) {
  var party = Party(5)
  rival = Guest((racer + 1) % 5)
  party.gather([min(racer, rival), max(racer, rival)])
  if computer is some(level) {
    for who in [racer, rival] { party.attempt(who, :add(level)) }
  }

  party.send(racer, "start 1")
  var sent = party.read(racer).text().size
  loop {
    for (who, action) in script {
      if who != racer { party.attempt(who, action) }
    }

    news = party.read(racer).news()
    sent += news.size
    expect sent < 16 << 10
    if news.is_empty() { break }
  }
}

// What the others do while somebody pauses.
type Stretch = burst(Guest, Action, Action) | race(shove: u8) | wait

fn Stretch.steps(self) -> List<(Guest, Action)> {
  var steps = List<(Guest, Action)>()
  match self {
    :burst(who, first, second) => for _ in 0..25 { steps += [(who, first), (who, second)] }
    :race(shove) => for _ in 0..20 {
      for who in 0..5 {
        steps += [(who, :shove(shove)), (who, :swim(shove)), (who, :end)]
      }
    }
    :wait => {}
  }

  steps
}

// Returns the lines of news that the onlooker gets, without her key, which is random. If she
// pauses, it's as if her connection were full already, as talk can make it: nothing leaves her
// outbox.
fn news_for_onlooker(
  rivals: PlayerCount,
  watches: Bool,
  stretches: [Stretch],
  pauses: Bool,
) -> List<Text> {
  var party = Party(6), news = ""
  party.gather(first_guests(rivals))
  if watches { party.send(0, "start 1") }
  party.gather([onlooker])
  for stretch in stretches {
    if stretch is :wait { party.pass_time(10s) }
    for (who, action) in stretch.steps() + [(0, :start)] {
      party.attempt(who, action)
      party.catch_up(first_guests(5))
      if not pauses { news.add(party.read(onlooker).news()) }
    }
  }

  news.add(party.read(onlooker).news())
  news.lines().map(line => Text(line.cut_text("resume arctic").0))
}

test "whatever the others do for most of a minute, somebody who pauses gets the same news" (
  rivals: PlayerCount,
  watches: Bool,
  stretches: [Stretch; 5],
) {
  paused = news_for_onlooker(rivals, watches, stretches, pauses: true)
  kept_up = news_for_onlooker(rivals, watches, stretches, pauses: false)
  expect paused.last() == kept_up.last()
  expect paused == kept_up
}
