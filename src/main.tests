// These tests run the real main on a simulated network and clock, so a wait takes no time and a
// race between clients can be repeated.
import tasks
import server/scenarios { checkpoint, close, send_sigterm, wait, write_bytes }

fn with_turns_of(seconds: TurnSeconds, scenario: fn()) {
  settings: List<Text> = ["--listen", "127.0.0.1:8090", "--turn-seconds", "{seconds}"]
  scenarios.run(main, settings: settings, scenario)
}

fn with_server(scenario: fn()) { with_turns_of(60, scenario) }

// Sends text on the named connection, which stays open, and returns what arrives within a second.
fn send(connection: Str, text: Str) -> Text {
  write_bytes(connection, text, 1s).bytes().utf8_lossy()
}

fn receive(connection: Str) -> Text { send(connection, "") }

// Each player joins under the name of their connection, and reads all that they've been sent.
fn gather(room: Str, names: [Str]) {
  for name in names { _ = send(name, "join {room} {name}\n") }
  for name in names { _ = receive(name) }
}

fn start_race(names: [Str]) { _ = start_race_for_keys(names) }

// Returns each player's key.
fn start_race_for_keys(names: [Str]) -> List<Text> {
  gather("arctic", names)
  names.map(name => key_in(send(name, if name == names[0] { "start 1\n" } else { "" })))
}

fn key_in(news: Str) -> Text {
  (_, rest) = news.cut_text("If you lose your connection, type: resume arctic ")
  (rest else panic("no key was given")).lines()[0]
}

const wrong_key: Str = "No: that key doesn't fit a race in that room.\n"

test "a room hears who joins and leaves, and other rooms don't" with scenarios {
  with_server(() => {
    expect receive("ann").starts_with("Room to Breathe")
    expect send("ann", "join arctic ann\r\n").starts_with("ann joins. In the room: ann.\n")
    gather("baffin", ["cy"])
    gather("arctic", ["bob"])
    expect receive("ann").starts_with("bob joins. In the room: ann, bob.\n")

    expect send("bob", "join baffin bob\n") == "No: you're in a room already. Type leave first.\n"
    expect send("bob", "leave\n") == "bob leaves.\n"
    expect receive("ann") == "bob leaves.\n"
    expect send("bob", "leave\n") == "No: you aren't in a room. Type join ROOM NAME.\n"
    expect receive("cy") == ""
  })
}

test "a name is free again once its connection ends" with scenarios {
  with_server(() => {
    gather("arctic", ["ann", "bob"])
    expect send("other", "join arctic ANN\n").ends_with("has that name.\n")
    close("ann")
    expect receive("bob") == "ann leaves.\n"
    expect send("other", "join arctic ann\n").starts_with("ann joins. In the room: bob, ann.\n")
  })
}

test "a mistyped, blank or overlong line doesn't end the connection, but quit does" with scenarios {
  with_server(() => {
    _ = receive("ann")
    expect send("ann", "dive\n \n{"x".repeat(5000)}\n")
      == "No: that isn't a command. Type help.\nNo: that line is too long.\n"
    expect send("ann", "help\n")
      .contains(each("join ROOM NAME", "resume ROOM KEY", "add NAME", "remove NAME", "say TEXT"))
    help = send("ann", "help\n")
    expect ["three of your turns", "called off", "10 lines", "256 KB"].all(
      rule => help.contains(rule)
    )
    expect help.lines().all(line => line.size <= 80)

    reply = write_bytes("ann", "quit\nhelp\n", 1s)
    expect reply.bytes() == "Goodbye.\n"
    expect reply.is_closed()
  })
}

test "a connection that begins as a web request is closed, so a page can't play" with scenarios {
  with_server(() => {
    gather("arctic", ["ann"])
    expect write_bytes("page", "POST / HTTP/1.1\r\n\r\njoin arctic bob\n", 1s).is_closed()
    expect receive("ann") == ""
  })
}

test "a line may have 256 bytes, and no more" with scenarios {
  with_server(() => {
    _ = receive("ann")
    ending = each("\n", "\r\n")
    expect send("ann", "help".pad_end(256) + ending).contains("join ROOM NAME")
    expect send("ann", "help".pad_end(257) + ending) == "No: that line is too long.\n"
    expect send("ann", "help" + ending).contains("join ROOM NAME")
  })
}

test "a player who's silent for an hour is dropped, however much they're told" with scenarios {
  with_server(() => {
    gather("arctic", ["ann", "bob"])
    for _ in 0..5 {
      wait(11m + 50s)
      _ = send("bob", "leave\njoin arctic bob\n")
      expect receive("ann") != ""
    }

    expect receive("bob") == ""
    wait(1m)
    expect receive("ann") == "You've been silent too long. Goodbye.\n"
    expect receive("bob") == "ann leaves.\n"
  })
}

test "of five players who join at once, four get in" with scenarios {
  with_server(() => {
    for i in 0..5 { _ = receive("p{i}") }
    replies = simulate(only: [], () => tasks.map_index(5, i => send("p{i}", "join arctic p{i}\n")))
    expect replies.count(reply => reply.contains(" joins.")) == 4
    expect replies.count(reply => reply == "No: that room is full.\n") == 1
  })
}

test "a shutdown says goodbye, and doesn't wait for an idle player" with scenarios {
  with_server(() => {
    if each(false, true) { start_race(["ann"]) } else { gather("arctic", ["ann"]) }
    since = checkpoint()
    send_sigterm()
    expect since.exit_codes() == [0]
    elapsed_ms = checkpoint().at - since.at
    expect elapsed_ms < 1000
    expect receive("ann") == "The server is stopping. Goodbye.\n"
  })
}

test "a race starts for the whole room, and each player sees where their own pod can breathe"
    with scenarios {
  with_server(() => {
    gather("arctic", ["ann", "bob"])
    expect send("ann", "look\n") == "No: no race is on. Type start.\n"

    bobs_view = send("bob", "start 1\n")
    expect bobs_view.starts_with(
      "bob starts a race on sea 1.\nIf you lose your connection, type: resume arctic {key_in(bobs_view)}\n\nDay 1 of 20."
    )
    expect bobs_view.contains("&3 can reach i6 h5 i5 j5 ")
      and not bobs_view.contains("@3 can reach")
    expect bobs_view.ends_with("Waiting for ann.\n")
    expect receive("ann").ends_with("Your turn: shove, swim or end.\n")

    expect send("ann", "look bob\n").contains("&3 can reach i6 h5 i5 j5 ")
    expect send("ann", "look cy\n") == "No: nobody of that name is racing here.\n"
    expect send("ann", "start\n") == "No: a race is on already.\n"
  })
}

test "a race with no sea's number is on a random one" with scenarios {
  with_server(() => {
    openings = List.filled_by(3, i => {
      _ = send("p{i}", "join room{i} ann\n")
      Text(send("p{i}", "start\n").lines()[0])
    })

    expect openings.all(line => line.starts_with("ann starts a race on sea "))
    expect Set.of(openings).size == 3
  })
}

test "a latecomer watches, and a player who quits passes the turn on" with scenarios {
  with_server(() => {
    start_race(["ann", "bob"])
    expect send("cy", "join arctic cy\n").ends_with("play in the next.\n")
    expect send("cy", "look\n").contains("@3 can reach")

    _ = send("ann", "quit\n")
    bobs_view = receive("bob")
    expect bobs_view.ends_with("Your turn: shove, swim or end.\n") and not bobs_view.contains("@2")
    expect receive("cy").ends_with("Waiting for bob.\n")

    _ = send("bob", "leave\n")
    expect receive("cy").contains("The race is over.")
    expect send("cy", "start\n").ends_with("Your turn: shove, swim or end.\n")
  })
}

test "a finished race outlasts a watcher, but not one of its players" with scenarios {
  with_server(() => {
    start_race(["ann", "bob"])
    for _ in 0..20 {
      for name in ["ann", "bob"] { _ = send(name, "end\n") }
    }

    gather("arctic", ["cy", "di"])
    close("di")
    _ = receive("cy")
    expect send("cy", "look\n").contains("The race is over.")

    close("bob")
    for name in ["ann", "cy"] {
      expect receive(name).ends_with("bob leaves.\n")
      expect send(name, "look\n") == "No: no race is on. Type start.\n"
    }

    expect send("cy", "start 1\n").ends_with("Waiting for ann.\n")
  })
}

test "a turn is played, and everyone hears of it" with scenarios {
  with_server(() => {
    start_race(["ann", "bob"])
    expect send("ann", "shove d north\n") == "No: land blocks that shove, and nothing moves.\n"
    expect send("ann", "shove z north\n") == "No: there's no such floe.\n"
    after_shove = send("ann", "shove M west\n")
    expect after_shove.starts_with("ann shoves M west.\n")
    expect after_shove.contains("@1, under the ice, can reach a3 b3 c3 a2 a1 b1 c1\n")
    expect after_shove.ends_with("Your turn: swim or end.\n")

    expect send("ann", "swim 1 d4\n") == "No: that's farther than the whale's breath.\n"
    expect send("ann", "swim 1 c3\n").starts_with("@1 swims from b2 to c3.\n@2 can reach ")
    _ = send("ann", "swim @2 e4\n")
    expect send("ann", "swim 3 h5\n").ends_with("Waiting for bob.\n")

    news = receive("bob")
    expect news.starts_with(
      "ann shoves M west.\n@1 swims from b2 to c3.\n@2 swims from e1 to e4.\n"
    )
    expect news.ends_with("Your turn: shove, swim or end.\n")
    expect send("bob", "end\n").starts_with(
      "bob ends the turn.\n&1 has to come up for air.\n&1 swims from c2 to c1.\nNight falls.\n\nDay 2"
    )
  })
}

test "nobody moves out of turn, from the sidelines, or with a rival's whale" with scenarios {
  with_server(() => {
    start_race(["ann", "bob"])
    gather("arctic", ["cy"])
    gather("baffin", ["di"])
    for name in ["ann", "bob"] { _ = receive(name) }
    before = send("ann", "look\n")

    for line in ["shove m w\n", "try m w\n", "swim 1 a1\n", "end\n"] {
      expect send("bob", line) == "No: it isn't your turn.\n"
      expect send("cy", line) == "No: you're only watching this race.\n"
      expect send("di", line) == "No: no race is on. Type start.\n"
    }

    expect send("ann", "swim &1 a1\n") == "No: you have no such whale at sea.\n"
    expect send("ann", "look\n") == before
  })
}

test "when players start and shove at once, there's one race and one shove" with scenarios {
  with_server(() => {
    names: List<Str> = ["ann", "bob", "cy"]
    gather("arctic", names)
    replies = simulate(
      only: [],
      () => tasks.map(names, name => send(name, "start 1\nshove m w\nshove m s\n")),
    )
    for at, name in names {
      heard = replies[at] + receive(name)
      expect heard.count(" starts a race") == 1
      expect heard.count(" shoves ") == 1 and heard.contains("ann shoves M west.")
    }
  })
}

test "a player sees which shoves are allowed, and can try one in private" with scenarios {
  with_server(() => {
    start_race(["ann", "bob"])
    before = send("ann", "look\n")
    expect before.contains("Shoves: A:nesw B:ne C:ne D:ew ") and before.contains(" M:nsw ")

    tried = send("ann", "try m w\n")
    expect tried.contains("@1, under the ice, can reach a3 b3 c3 a2 a1 b1 c1\n")
    expect tried.contains("Nothing moves until ann shoves M west.\n")
    expect send("ann", "try d n\n") == "No: land blocks that shove, and nothing moves.\n"
    expect send("ann", "look\n") == before
    expect receive("bob") == ""
  })
}

test "a turn ends when its time is up, and the next player gets the whole time" with scenarios {
  with_server(() => {
    start_race(["ann", "bob"])
    wait(50s)
    _ = send("ann", "shove m w\n")
    expect receive("bob") == "ann shoves M west.\n"
    wait(10s)
    news = receive("bob")
    expect news.starts_with("ann is out of time.\n@1 has to come up for air.\n")
    expect news.ends_with("Your turn: shove, swim or end.\n")

    wait(50s)
    expect receive("bob") == ""
    wait(10s)
    expect receive("bob").starts_with("bob is out of time.\n")
  })
}

test "a turn lasts five minutes by default, in every room at once" with scenarios {
  scenarios.run(main, settings: ["--listen", "127.0.0.1:8090"], () => {
    _ = tasks.map_index(20, i => send("p{i}", "join room{i} p{i}\nstart 1\n"))
    wait(298s)
    expect tasks.map_index(20, i => receive("p{i}")).all(news => news == "")
    wait(3s)
    expect tasks.map_index(20, i => receive("p{i}")).all(news => news.contains("is out of time."))
  })
}

expect TurnSeconds.of(each(1, 900)) is not none
expect TurnSeconds.of(each(0, 901)) is none

test "nothing but a new turn restarts the clock" with scenarios {
  with_server(() => {
    start_race(["ann", "bob", "cy"])
    wait(40s)
    _ = send("ann", "look\ntry m w\nshove d n\nshove m w\nswim 1 c3\n")
    _ = send("di", "join arctic di\nleave\n")
    _ = send("cy", "quit\n")
    expect receive("bob").ends_with("cy leaves.\n")
    wait(20s)
    expect receive("bob").starts_with("ann is out of time.\n")

    // When the player who's moving leaves, the next gets the whole time.
    wait(40s)
    _ = receive("ann")
    _ = send("bob", "quit\n")
    expect receive("ann").ends_with("Your turn: shove, swim or end.\n")
    wait(50s)
    expect receive("ann") == ""
    wait(10s)
    expect receive("ann").starts_with("ann is out of time.\n")
  })
}

test "a turn ends once, if its player ends it or leaves just as time runs out" with scenarios {
  with_server(() => {
    start_race(["ann", "bob", "cy"])
    line = each("end\n", "leave\n")
    wait(57s + 250ms * each(0..16))  // These fall on both sides of the deadline.
    _ = simulate(only: [], () => send("ann", line))
    wait(10s)
    news = receive("bob")
    expect news.count("Your turn") == 1 and not news.contains("Waiting for")
  })
}

test "an abandoned race runs out its twenty days, and then its clock stops" with scenarios {
  with_server(() => {
    start_race(["ann"])
    var news = ""
    for _ in 0..25 {
      wait(60s)
      news.add(receive("ann"))
    }

    expect news.count("ann is out of time.") == 20
    expect news.ends_with("Nobody reached the bay. Type start for another.\n")
  })
}

test "a watcher who stops reading doesn't hold up the race, and is dropped" with scenarios {
  with_server(() => {
    start_race(["ann", "cy"])
    gather("arctic", ["bob"])

    // The race's maps are more than bob's connection can hold unread.
    for day in 1..=20 {
      expect send("ann", "end\n").ends_with("Waiting for cy.\n")
      expect send("cy", "end\n").ends_with(
        if day < 20 {
          "Waiting for ann.\n"
        } else {
          "Nobody reached the bay. Type start for another.\n"
        }
      )
    }

    expect receive("ann").contains("The race is over. Nobody reached the bay.")
    wait(50s)
    expect receive("ann") == ""
    wait(10s)
    expect receive("ann") == "bob leaves.\n"
  })
}

// These racers each type `end` as their turn comes, and read all that they're sent.
fn idle_for(days: Int, names: [Str]) {
  for _ in 0..days {
    for name in names { expect not send(name, "end\n").contains("No:") }
  }
}

test "a watcher who pauses through a whole race and the first day of the next loses nothing"
    with scenarios {
  with_server(() => {
    // Long names make for more news.
    racers: List<Str> = ["ann", "bobbobbobbobbobb", "didididididididi"]
    (days_before, maps) = each((0, 60), (1, 57))
    start_race(racers)
    idle_for(days_before, racers)
    gather("arctic", ["cy"])
    idle_for(20 - days_before, racers)
    _ = send("ann", "start 1\n")
    idle_for(1, racers)
    expect not receive("ann").contains("cy has lost the connection.")

    (watched, raced) = receive("cy").cut_text("ann starts a race on sea 1.\n")
    expect watched.count("\nDay ") == maps
    expect watched.ends_with("Nobody reached the bay. Type start for another.\n")
    expect raced is some(news) and news.count("\nDay ") == 4 and news.ends_with(own_prompt)
    expect raced is some(news) and news.starts_with("If you lose your connection, type: resume ")
  })
}

test "a stranger who keeps joining and leaving can't put a player out of a race" with scenarios {
  with_server(() => {
    start_race(["ann", "bob"])
    for _ in 0..4 { _ = send("cy", "join arctic cy\nleave\n".repeat(1000)) }
    expect not receive("ann").ends_with("You fell too far behind. Goodbye.\n")
    expect send("ann", "end\n").ends_with("Waiting for bob.\n")
  })
}

test "a room takes twenty joins a minute, not counting those it refuses or other rooms'"
    with scenarios {
  with_server(() => {
    gather("arctic", ["ann"])
    expect send("bob", "join arctic ann\n".repeat(30)).count("has that name.") == 30
    expect send("bob", "join arctic bob\nleave\n".repeat(19)).count("bob joins.") == 19

    wait(50s)
    _ = receive("cy")
    expect send("cy", "join arctic cy\n")
      == "No: that room has had too many joins. Try again in a minute.\n"
    expect send("cy", "join baffin cy\nleave\n").starts_with("cy joins.")
    wait(10s)
    expect send("cy", "join arctic cy\n").starts_with("cy joins. In the room: ann, cy.\n")
  })
}

// Each of these connections reads all the while. Returns what each was sent.
fn listen_for(minutes: Int, names: [Str]) -> Map<Text, Text> {
  var heard = Map<Text, Text>()
  for _ in 0..minutes {
    began = Clock.monotonic()
    for name in names { heard.get_or_insert(name, "").add(receive(name)) }
    wait(1m - (Clock.monotonic() - began))
  }

  heard
}

test "players who wait out four long turns aren't dropped, but somebody in no room is"
    with scenarios {
  with_turns_of(900, () => {
    players: List<Str> = ["ann", "bob", "cy", "di"]
    start_race(players)
    _ = receive("idler")
    expect listen_for(59, players + ["idler"])["idler"] == ""
    wait(50s)
    expect receive("idler") == ""
    wait(10s)
    expect receive("idler") == "You've been silent too long. Goodbye.\n"

    for _, news in listen_for(10, players) {
      expect news.contains("Day 2 of 20.") and not news.contains("Goodbye")
    }

    expect send("ann", "end\n").starts_with("ann ends the turn.\n")
  })
}

test "the hour of silence stops for all in a room while its race is on, and then starts afresh"
    with scenarios {
  with_turns_of(900, () => {
    unfinished_line = each("", "loo", "x".repeat(300))
    minutes_before = each(0, 50)
    is_abandoned = each(false, true)

    racers: List<Str> = ["ann", "bob", "cy"]
    gather("arctic", racers)
    _ = send("ann", unfinished_line)
    _ = listen_for(minutes_before, racers)
    _ = send("bob", "start 1\n")
    gather("arctic", ["watcher"])
    _ = send("watcher", unfinished_line)
    gather("baffin", ["elsewhere"])

    // Each racer may miss two turns, which takes ninety minutes.
    heard = listen_for(78, racers + ["watcher", "elsewhere"])
    for name, news in heard {
      expect news.contains("silent too long") == (name == "elsewhere")
    }

    if is_abandoned {
      for name in racers { _ = send(name, "\nleave\n") }
    } else {
      _ = send("ann", "\n")
      _ = send("cy", "end\n")
      idle_for(16, racers)
      _ = send("ann", unfinished_line)
      _ = listen_for(89, racers + ["watcher"])
    }

    while not receive("watcher").contains("The race is over.") {}
    ended = Clock.monotonic()
    silent: List<Str> = if is_abandoned { ["watcher"] } else { ["watcher", "ann"] }
    _ = listen_for(30, racers)
    _ = send("bob", "\n")
    wait(59m + 50s - (Clock.monotonic() - ended))
    for name in silent { expect receive(name) == "" }
    wait(10s)
    for name in silent {
      expect receive(name).ends_with("You've been silent too long. Goodbye.\n")
    }

    // Bob's hour counts from his last line, since that came after the race.
    wait(29m)
    expect not receive("bob").contains("Goodbye")
    wait(2m)
    expect receive("bob") == "You've been silent too long. Goodbye.\n"
  })
}

test "a player who has every whale home wins, though her connection drops" with scenarios {
  with_server(() => {
    start_race(["ann", "bob"])
    bring_anns_whales_home()
    close("ann")
    expect receive("bob") == "ann has lost the connection.\n"

    ending = send("bob", "end\n")
    expect ending.contains("ann has 38 points: all in the bay.\n")
    expect ending.ends_with("The race is over. ann wins. Type start for another.\nann leaves.\n")
  })
}

// Ann crosses sea 1 while Bob stays where he is. It's then his turn on the last day.
fn bring_anns_whales_home() {
  days: List<Str> = [
    "shove G s, swim 1 a5, swim 3 i5, swim 2 e5",
    "shove D e, swim 1 a9, swim 2 e9, swim 3 i9",
    "shove D e, swim 1 d10, swim 2 f12, swim 3 i13",
    "shove D w, swim 3 j16, swim 2 i13, swim 1 d12",
    "shove F n, swim 3 i16, swim 2 j16, swim 1 f12",
    "shove F e, swim 3 h19, swim 1 f15, end",
    "swim 3 h23, swim 2 i16, swim 1 e18",
    "shove J s, swim 1 d21, swim 2 h19",
    "shove C n, swim 1 d24, swim 2 h23",
  ]

  for at, moves in days {
    if at > 0 { _ = send("bob", "end\n") }
    expect not send("ann", moves.replace(", ", "\n") + "\n").contains("No:")
  }

  expect receive("bob").ends_with("Your turn: shove, swim or end.\n")
}

// Waits until this long after `start`.
fn wait_until(start: MonotonicTime, time: Duration) { wait(time - (Clock.monotonic() - start)) }

test "a player who's away loses her turn as usual, and forfeits after the length of a turn"
    with scenarios {
  with_server(() => {
    gather("arctic", ["ann", "bob"])
    start = Clock.monotonic()
    key = key_in(send("ann", "start 1\n"))
    wait_until(start, 20s)
    close("ann")
    expect receive("bob").ends_with("Waiting for ann.\nann has lost the connection.\n")

    wait_until(start, 58s)
    expect receive("bob") == ""
    wait_until(start, 61s)
    news = receive("bob")
    expect news.starts_with("ann is out of time.\n") and news.ends_with("shove, swim or end.\n")

    wait_until(start, 78s)
    expect receive("bob") == ""
    wait_until(start, 81s)
    expect receive("bob") == "ann leaves.\n"
    expect send("ann", "resume arctic {key}\n").ends_with(wrong_key)
    expect send("bob", "end\n").ends_with("Your turn: shove, swim or end.\n")
  })
}

test "however a race ends, a player who's away counts in its result, and then leaves"
    with scenarios {
  with_server(() => {
    start_race(["ann", "bob"])
    bring_anns_whales_home()
    gather("arctic", ["cy"])
    close("ann")
    match each("end", "leave", "quit", "wait") {
      "wait" => wait(61s)
      line => _ = send("bob", "{line}\n")
    }

    expect receive("cy").ends_with("ann wins. Type start for another.\nann leaves.\n")
    expect send("new", "join arctic ann\n").contains("ann joins.")
  })
}

test "a player who's away keeps her name and her place" with scenarios {
  with_server(() => {
    start_race(["ann"])
    close("ann")
    expect send("other", "join arctic ann\n").ends_with("has that name.\n")
    gather("arctic", ["bob", "cy", "di"])
    expect send("other", "join arctic ed\n") == "No: that room is full.\n"

    close("di")
    expect receive("bob") == "di leaves.\n"
  })
}

test "a half-played turn goes on where it was, with the time that's left" with scenarios {
  with_server(() => {
    gather("arctic", ["ann", "bob"])
    start = Clock.monotonic()
    key = key_in(send("ann", "start 1\n"))
    _ = send("ann", "shove G s\nswim 1 a5\n")
    view = send("ann", "look\n")
    close("ann")
    wait_until(start, 30s)
    for name in ["ann", "bob"] { _ = receive(name) }

    expect send("ann", "join arctic ann\n") == "No: somebody in that room has that name.\n"
    expect send("ann", "resume arctic {key.upper_ascii()}\n") == "ann is back.\n{view}"
    expect view.ends_with("Your turn: swim or end.\n")
    expect receive("bob") == "ann is back.\n"
    expect send("ann", "shove D e\n") == "No: you get one shove a turn, before you swim.\n"
    expect send("ann", "swim 1 a4\n") == "No: that whale has swum this turn.\n"
    expect send("ann", "swim 2 e5\n").starts_with("@2 swims from e1 to e5.\n")

    wait_until(start, 58s)
    expect receive("ann") == ""
    wait_until(start, 61s)
    expect receive("ann").starts_with("ann is out of time.\n")
  })
}

test "resuming closes a connection that's still open, which costs the player nothing"
    with scenarios {
  with_server(() => {
    gather("arctic", ["ann", "bob"])
    key = key_in(send("ann", "start 1\n"))
    var bobs_news = receive("bob")
    _ = send("ann", each("", "swi", "x".repeat(300)))

    expect send("second", "resume arctic {key}\n").contains("\nann is back.\n\nDay 1 of 20.")
    farewell = write_bytes("ann", "", 1s)
    expect farewell.bytes() == "You've resumed elsewhere. Goodbye.\n" and farewell.is_closed()
    expect receive("bob") == "ann is back.\n"

    expect send("second", "shove G s\n").starts_with("ann shoves G south")
    wait(2m + 5s)
    expect send("second", "end\n").contains("ann ends the turn.\n")
    bobs_news.add(receive("bob"))
    expect not bobs_news.contains(key) and not bobs_news.contains("ann has lost")
  })
}

test "a key fits only its own room, and a room that's out of joins still takes it" with scenarios {
  with_server(() => {
    key = start_race_for_keys(["ann", "bob"])[0]
    _ = send("di", "join baffin ann\nstart 1\n")
    expect send("cy", "join arctic cy\nleave\n".repeat(20)).contains("too many joins")
    close("ann")
    _ = receive("ann")

    for room in ["baffin", "nowhere", "not-a-name"] {
      expect send("ann", "resume {room} {key}\n") == wrong_key
    }

    for guess in ["abcde12345", key[..9], "{key}0", "?"] {
      expect send("ann", "resume arctic {guess}\n") == wrong_key
    }

    expect send("ann", "resume {key}\n") == "No: name a room and your key, as in resume ROOM KEY.\n"
    expect send("di", "resume arctic {key}\n")
      == "No: you're in a room already. Type leave first.\n"
    expect send("ann", "resume arctic {key}\n").starts_with("ann is back.\n")
  })
}

test "a lone racer finds the same map, and her key works until she gives up" with scenarios {
  with_server(() => {
    key = start_race_for_keys(["ann"])[0]
    view = send("ann", "look\n")
    close("ann")
    wait(30s)
    expect send("ann", "resume arctic {key}\n").ends_with("ann is back.\n{view}")

    _ = send("ann", each("quit\n", "leave\n"))
    expect send("other", "resume arctic {key}\n").ends_with(wrong_key)
  })
}

test "a key is new for each player and race, and stops working when its race ends" with scenarios {
  with_server(() => {
    keys = start_race_for_keys(["ann", "bob"])
    idle_for(20, ["ann", "bob"])
    for name in ["ann", "bob"] { _ = receive(name) }
    expect send("other", "resume arctic {keys[0]}\n").ends_with(wrong_key)

    next_keys = [key_in(send("ann", "start 1\n")), key_in(receive("bob"))]
    expect Set.of(keys + next_keys).size == 4
    expect send("other", "resume arctic {keys[0]}\n") == wrong_key
    expect send("other", "resume arctic {next_keys[1]}\n").starts_with("bob is back.\n")
  })
}

test "when three connections give a key at once, just one is left playing" with scenarios {
  with_server(() => {
    key = start_race_for_keys(["ann", "bob"])[0]
    if each(false, true) { close("ann") }
    _ = simulate(only: [], () => tasks.map_index(3, i => send("new{i}", "resume arctic {key}\n")))
    for name in ["ann", "new0", "new1", "new2"] { _ = receive(name) }
    expect receive("bob").ends_with("ann is back.\n".repeat(3))
    expect ["ann", "new0", "new1", "new2"].count(name => send(name, "look\n").contains("Your turn"))
      == 1
  })
}

test "a player may resume twenty times a minute, not counting refusals, rivals' or joins"
    with scenarios {
  with_turns_of(300, () => {
    keys = start_race_for_keys(["ann", "bob"])
    expect send("cy", "resume arctic abcde12345\n".repeat(30)).count(wrong_key) == 30
    start = Clock.monotonic()
    for i in 0..20 {
      expect send("ann{i}", "resume arctic {keys[0]}\n").contains("ann is back.")
    }

    wait_until(start, 58s)
    expect send("cy", "resume arctic {keys[0]}\n".repeat(30))
      == "No: you've resumed too often. Try again in a minute.\n".repeat(30)
    expect send("ann19", "look\n").ends_with("Your turn: shove, swim or end.\n")
    expect send("bob2", "resume arctic {keys[1]}\n").contains("bob is back.")
    expect send("di", "join arctic di\n").contains("di joins.")

    wait_until(start, 61s)
    expect send("cy", "resume arctic {keys[0]}\n").starts_with("ann is back.\n")
  })
}

// Ann joins arctic, types these lines and starts a race on sea 1. Returns what she hears of the
// start.
fn start_with_computers(lines: Str) -> Text {
  expect not send("ann", "join arctic ann\n{lines}").contains("No:")
  send("ann", "start 1\n")
}

// Ann types `end` on each turn. Returns all that she hears until the race is over.
fn idle_through_race() -> Text {
  var news = ""
  for _ in 0..20 {
    news.add(send("ann", "end\n"))
    if news.contains("The race is over.") { break }
  }

  news
}

const own_prompt: Str = "Your turn: shove, swim or end.\n"

test "a computer plays as its turn comes, in a person's words, and the same way in the next race"
    with scenarios {
  with_server(() => {
    _ = start_with_computers("add hal\n")
    news = idle_through_race()
    days = news.split_text("ann ends the turn.\n").list()[1..]
    expect days[0].starts_with(
      "&1 swims from c2 to a4.\n&2 swims from f1 to c2.\n&3 swims from i2 to i6.\nNight falls.\n\nDay 2 "
    )
    expect days[2].starts_with("hal shoves D west")
    expect days.size == 8 and days.all(day => day.count("\nDay ") == 1)
    expect days[..7].all(day => day.ends_with(own_prompt)) and not news.contains("hal ends")
    expect days[7].ends_with(
      "hal has 40 points: all in the bay.\nThe race is over. hal wins. Type start for another.\n"
    )

    _ = send("ann", "start 1\n")
    expect send("ann", "look hal\n").contains("&3 can reach i6 h5 i5 j5 ")
    expect idle_through_race() == news
  })
}

test "a computer that moves first does so after the map, and the next player gets the whole time"
    with scenarios {
  with_server(() => {
    expect send("bob", "join arctic bob\nadd hal\n").ends_with(
      "Type start when everyone is here, or add NAME for a computer rival.\nhal joins. In the room: bob, hal (easy).\n"
    )
    expect send("ann", "join arctic ann\n")
      .contains("ann joins. In the room: bob, hal (easy), ann.\n")
    _ = send("bob", "leave\n")
    start = Clock.monotonic()
    news = send("ann", "start 1\n")
    expect news.contains("{key_in(news)}\n\nDay 1 ") and news.count("resume arctic") == 1
    expect news.contains(
      "Waiting for hal.\n@1 swims from b2 to a5.\n@2 swims from e1 to b2.\n@3 swims from h2 to h5.\n\nDay 1 "
    )
    expect news.ends_with(own_prompt)

    wait_until(start, 58s)
    expect receive("ann") == ""
    wait_until(start, 61s)
    expect receive("ann").starts_with("ann is out of time.\nNight falls.\n@1 swims from a5 ")
  })
}

const called_off: Str = "The race is called off. Type start for another.\n"

test "a race is called off when its last person leaves, and its computers stay for a watcher"
    with scenarios {
  with_server(() => {
    _ = start_with_computers(each("add hal hard\n", "add hal\nADD Ivy EASY\n"))
    gather("arctic", ["wes"])
    expect not send("ann", each("leave\n", "quit\n")).contains(called_off)
    expect receive("wes") == "ann leaves.\n{called_off}"
    expect send("wes", "look\n") == "No: no race is on. Type start.\n"

    news = send("wes", "start 1\n")
    expect news.contains("hal has 0 points") and news.contains("wes has 0 points")
    expect news.ends_with(own_prompt)

    _ = send("wes", "leave\n")
    expect send("di", "join arctic di\n").contains("di joins. In the room: di.\n")
  })
}

test "somebody who's away is still racing, and the race is called off only as she forfeits"
    with scenarios {
  with_server(() => {
    gather("arctic", ["ann", "bob"])
    start = Clock.monotonic()
    _ = send("ann", "add hal hard\nstart 1\n")
    gather("arctic", ["wes"])
    bob_leaves_first = each(false, true)
    if bob_leaves_first { _ = send("bob", "leave\n") }
    wait_until(start, 20s)
    close("ann")
    if not bob_leaves_first { _ = send("bob", "leave\n") }
    expect receive("wes").lines().sorted() == ["ann has lost the connection.", "bob leaves."]

    wait_until(start, 77s)
    news = receive("wes")
    expect news.starts_with("ann is out of time.\nhal shoves ")
    expect news.contains("\nDay 2 ") and news.ends_with("Waiting for ann.\n")
    wait_until(start, 81s)
    expect receive("wes") == "ann leaves.\n{called_off}"
  })
}

test "a race with a computer goes on for its last person, and is called off even on its last day"
    with scenarios {
  with_server(() => {
    gather("arctic", ["ann", "bob"])
    _ = send("ann", "add hal\nstart 1\n")
    gather("arctic", ["wes"])
    _ = send("ann", "leave\n")
    expect receive("wes").ends_with("Waiting for bob.\n")

    idle_for(7, ["bob"])  // Hal gets home on day 8.
    expect receive("wes").contains("\nDay 8 ")
    _ = send("bob", "leave\n")
    expect receive("wes") == "bob leaves.\n{called_off}"
  })
}

test "a watcher's hour of silence starts afresh when the race is called off" with scenarios {
  with_turns_of(900, () => {
    _ = start_with_computers("add hal\n")
    gather("arctic", ["wes"])
    wait(14m)
    _ = send("ann", "leave\n")
    expect receive("wes").ends_with(called_off)
    wait(59m + 50s)
    expect receive("wes") == ""
    wait(10s)
    expect receive("wes") == "You've been silent too long. Goodbye.\n"
  })
}

test "a computer races on while its rival is away, and goes when she forfeits" with scenarios {
  with_server(() => {
    key = key_in(start_with_computers("add hal\n"))
    wait(20s)
    close("ann")
    wait(50s)
    view = send("ann", "resume arctic {key}\n")
    expect view.contains("\nDay 2 ") and view.contains("hal has 0 points: &1 a4, &2 c2, &3 i6.\n")
    expect view.ends_with(own_prompt)

    close("ann")
    wait(2m)
    expect send("ann", "resume arctic {key}\n").ends_with(wrong_key)
    expect send("bob", "join arctic bob\n").contains("bob joins. In the room: bob.\n")
  })
}

test "a computer takes a name and a place as a person does, until it's removed" with scenarios {
  with_server(() => {
    _ = receive("bob")
    expect send("bob", "add hal\nremove hal\n")
      == "No: you aren't in a room. Type join ROOM NAME.\n".repeat(2)
    _ = send("ann", "join arctic ann\nadd hal\n")
    name_taken = "No: somebody in that room has that name.\n"
    expect send("ann", "add hal\nadd ann\n") == name_taken.repeat(2)
    expect send("bob", "join arctic hal\n") == name_taken
    expect send("ann", "add h@l\n") == "No: a name is 1 to 16 letters or digits.\n"
    expect send("ann", "add\nadd ivy tough\n")
      == "No: name a computer, as in add NAME [easy|hard].\n".repeat(2)
    expect send("ann", "remove\n") == "No: name a computer, as in remove NAME.\n"
    expect send("ann", "remove ann\nremove ivy\nremove h@l\n")
      == "No: no computer here has that name.\n".repeat(3)

    expect send("ann", "add ivy hard\n") == "ivy joins. In the room: ann, hal (easy), ivy (hard).\n"
    _ = send("ann", "add jo\n")
    expect send("ann", "add kit\n") == "No: that room is full.\n"
    expect send("bob", "join arctic bob\n") == "No: that room is full.\n"
    expect send("ann", "remove jo\n") == "jo leaves.\n"
    expect send("bob", "join arctic bob\n").starts_with("bob joins.")

    _ = send("bob", "start 1\n")
    for name in ["hal", "ann", "kit", "h@l"] {
      expect send("bob", "remove {name}\nadd {name}\n") == "No: a race is on already.\n".repeat(2)
    }
  })
}

test "adding a computer uses one of the room's twenty joins a minute" with scenarios {
  with_server(() => {
    gather("arctic", ["ann"])
    expect send("ann", "add hal\nremove hal\n".repeat(19)).count("hal joins.") == 19
    expect send("ann", "add hal\n")
      == "No: that room has had too many joins. Try again in a minute.\n"
    wait(1m)
    expect send("ann", "add hal\n") == "hal joins. In the room: ann, hal (easy).\n"
  })
}

test "removing a computer clears a finished race only if it played in it" with scenarios {
  with_server(() => {
    _ = start_with_computers("add hal\n")
    _ = idle_through_race()
    expect send("ann", "add ivy\nremove ivy\nlook\n")
      .ends_with("hal wins. Type start for another.\n")
    expect send("ann", "remove hal\nlook\n") == "hal leaves.\nNo: no race is on. Type start.\n"
  })
}

test "when one member removes a computer as another starts, it either races or is gone"
    with scenarios {
  with_server(() => {
    gather("arctic", ["ann", "bob", "cy"])
    _ = send("ann", "add hal\n")
    lines = [("ann", "start 1\n"), ("bob", "remove hal\n"), ("cy", "remove hal\n")]
    replies = simulate(only: [], () => tasks.map(lines, ((name, line)) => send(name, line)))
    news = replies[0] + send("ann", "look\n")
    expect news.count("hal leaves.") == if news.contains("hal has 0 points") { 0 } else { 1 }
  })
}

test "a hard computer wins in its own time, and with the same moves in the next race"
    with scenarios {
  with_server(() => {
    _ = start_with_computers("add ivy hard\n")
    news = idle_through_race()
    expect news.ends_with("The race is over. ivy wins. Type start for another.\n")
    expect not news.contains("No:") and not news.contains("out of time")
    _ = send("ann", "start 1\n")
    expect idle_through_race() == news
  })
}

// Ann and then Bob are in arctic, and Di is in baffin.
fn with_two_rooms(scenario: fn()) {
  with_server(() => {
    gather("arctic", ["ann", "bob"])
    gather("baffin", ["di"])
    scenario()
    expect receive("di") == ""
  })
}

// The first of these people types the line, and each of them hears just this.
fn expect_heard(names: [Str], line: Str, heard: Str) {
  for at, name in names {
    expect send(name, if at == 0 { line } else { "" }) == heard
  }
}

test "what's said is heard as it was typed, and only in the speaker's room" with scenarios {
  with_two_rooms(() => {
    expect_heard(["ann", "bob"], "say Ready, Bob?\n", "ann says: Ready, Bob?\n")
    expect_heard(["bob", "ann"], "SAY   Sea 1,  OK  \n", "bob says: Sea 1,  OK\n")
  })
}

test "a player may talk out of turn, and so may a watcher" with scenarios {
  with_two_rooms(() => {
    _ = send("ann", "start 1\n")
    gather("arctic", ["cy"])
    for name in ["ann", "bob"] { _ = receive(name) }
    expect_heard(["bob", "ann", "cy"], "say your go\n", "bob says: your go\n")
    expect_heard(["cy", "ann", "bob"], "say Bonne chance, Zoë\n", "cy says: Bonne chance, Zoë\n")
  })
}

test "what's said is no command, and uses up no shove or swim" with scenarios {
  with_two_rooms(() => {
    for name in ["ann", "bob"] {
      _ = send(name, if name == "ann" { "start 1\n" } else { "" })
    }

    expect_heard(["ann", "bob"], "say end\n", "ann says: end\n")
    expect send("ann", "shove M w\n").starts_with("ann shoves M west.\n")
    expect send("ann", "say sorry\n") == "ann says: sorry\n"
    expect send("ann", "swim 1 c3\n").starts_with("@1 swims from b2 to c3.\n")
  })
}

test "talking gives no more time for a turn" with scenarios {
  with_two_rooms(() => {
    start = Clock.monotonic()
    _ = send("ann", "start 1\n")
    _ = receive("bob")
    wait_until(start, 50s)
    expect_heard(["ann", "bob"], "say still thinking\n", "ann says: still thinking\n")
    wait_until(start, 57s)
    for name in ["ann", "bob"] { expect receive(name) == "" }
    wait_until(start, 61s)
    for name in ["ann", "bob"] { expect receive(name).starts_with("ann is out of time.\n") }
  })
}

test "say needs some plain text, in a room or out of one" with scenarios {
  with_two_rooms(() => {
    _ = receive("stranger")
    for name in ["ann", "stranger"] {
      expect send(name, "say\nsay   \nsay\r\n")
        == "No: give some words, as in say good luck.\n".repeat(3)
      for byte in [u8('\t'), 0x1b, '\r', 0xff] {
        expect write_bytes(name, concat(["say a", [byte], "b\n"]), 1s).bytes()
          == "No: say takes plain text only.\n"
      }
    }

    expect receive("bob") == ""
    expect_heard(["ann", "bob"], "say hi\r\n", "ann says: hi\n")
  })
}

test "what's said has to fit in a line" with scenarios {
  with_two_rooms(() => {
    longest = "x".repeat(252)
    expect_heard(["ann", "bob"], "say {longest}\n", "ann says: {longest}\n")
    expect send("ann", "say {longest}x\n") == "No: that line is too long.\n"
    expect receive("bob") == ""
  })
}

test "somebody who's in no room can neither talk nor hear" with scenarios {
  with_two_rooms(() => {
    _ = receive("stranger")
    _ = send("bob", "leave\n")
    for name in ["stranger", "bob"] {
      expect send(name, "say hello\n") == "No: you aren't in a room. Type join ROOM NAME.\n"
    }

    expect send("ann", "say bye\n") == "bob leaves.\nann says: bye\n"
    for name in ["stranger", "bob"] { expect receive(name) == "" }
    expect not send("bob", "join arctic bob\n").contains("bye")
  })
}

test "a player who's away never hears what was said, and a computer doesn't answer" with scenarios {
  with_two_rooms(() => {
    _ = send("ann", "add hal\nstart 1\n")
    key = key_in(receive("bob"))
    view = send("bob", "look\n")
    close("bob")
    expect receive("ann") == "bob has lost the connection.\n"
    expect send("ann", "say are you there?\n") == "ann says: are you there?\n"

    wait(10s)
    _ = receive("bob")
    expect send("bob", "resume arctic {key}\n") == "bob is back.\n{view}"
    expect receive("ann") == "bob is back.\n"
    expect_heard(["bob", "ann"], "say back now\n", "bob says: back now\n")
  })
}

test "when people talk at once, they all hear the same whole lines in the same order"
    with scenarios {
  with_server(() => {
    names: List<Str> = ["ann", "bob", "cy"]
    gather("arctic", names)
    replies = simulate(only: [], () => tasks.map(names, name => send(name, "say 1\nsay 2\n")))
    heard = List.filled_by(3, at => replies[at] + receive(names[at]))
    expect heard.all(text => text == heard[0]) and heard[0].lines().size == 6
    for name in names {
      expect heard[0].lines().filter(line => line.starts_with(name)).join(", ")
        == "{name} says: 1, {name} says: 2"
    }
  })
}

const said_too_much: Str = "No: you've said too much. Try again shortly.\n"

test "a person may say ten lines in thirty seconds, and a resume gives her no more" with scenarios {
  with_server(() => {
    key = start_race_for_keys(["ann", "bob"])[0]
    start = Clock.monotonic()
    lines = List.filled_by(10, i => "say {i + 1}\n").join("")
    heard = lines.replace("say", "ann says:")
    expect send("ann", "say\n{lines}") == "No: give some words, as in say good luck.\n{heard}"
    expect send("ann", "say 11\n") == said_too_much
    expect receive("bob") == heard

    expect send("ann", "say {key}\n") == "No: that has your key in it. Keep it to yourself.\n"
    expect send("ann", "shove M w\n").starts_with("ann shoves M west.\n")
    _ = receive("bob")
    expect_heard(["bob", "ann"], "say hi\n", "bob says: hi\n")

    close("ann")
    expect send("ann", "resume arctic {key}\n").contains("ann is back.")
    wait_until(start, 25s)
    expect send("ann", "say 12\n") == said_too_much
    _ = receive("bob")
    wait_until(start, 35s)
    expect_heard(["ann", "bob"], "say 13\n", "ann says: 13\n")
  })
}

const long_line: Text = "say {"x".repeat(252)}\n"

// Di says ten long lines and leaves, and hears all of them. By coming back, he gets ten more.
fn drop_in() {
  expect send("di", "join arctic di\n{long_line.repeat(10)}leave\n").count("di says: ") == 10
}

// Di says 120 KB in a little over two minutes, and these people hear all of it.
fn flood(listeners: [Str]) {
  for minute in 0..3 {
    if minute > 0 { wait(1m) }
    for _ in 0..15 {
      drop_in()
      for name in listeners {
        expect receive(name).count("di says: {"x".repeat(252)}\n") == 10
      }
    }
  }
}

test "a flood of talk doesn't put out a racer who isn't reading, or cost her any news"
    with scenarios {
  with_turns_of(600, () => {
    gather("arctic", ["bob", "ann"])
    if each(false, true) { flood(["bob"]) }
    wait(1m)
    _ = send("bob", "start 1\n")
    for _ in 0..2 {
      flood(["bob"])
      wait(1m)
    }

    _ = send("bob", "shove m w\nend\n")
    wait(2m)
    expect receive("bob") == ""

    lines = receive("ann").lines().map(line => Text(line))
    expect lines.all(line => not line.contains(" says: ") or line.ends_with("x".repeat(252)))
    expect lines.has("bob starts a race on sea 1.") and lines.has("bob shoves M west.")
    expect lines.last() == "Your turn: shove, swim or end."

    expect_heard(["bob", "ann"], "say sorry\n", "bob says: sorry\n")
    expect send("ann", "end\n").ends_with("Waiting for bob.\n")
  })
}

test "somebody who keeps up hears all of a flood, though another doesn't" with scenarios {
  with_turns_of(300, () => {
    start_race(["ann", "bob", "cy"])
    flood(["ann", "bob"])
  })
}

test "a racer's moves are heard in the middle of a flood, whether or not she's keeping up"
    with scenarios {
  with_turns_of(300, () => {
    start_race(["ann", "bob"])
    if each(false, true) { flood(["bob"]) }
    wait(1m)
    var heard = ""
    _ = tasks.all(
      () => for _ in 0..15 {
        drop_in()
        heard.add(receive("bob"))
      },
      () => {
        wait(500ms)
        _ = send("ann", "shove m w\n")
      },
    )
    expect heard.contains("ann shoves M west.\n")
  })
}

test "a racer can't say her key while it works" with scenarios {
  with_server(() => {
    key = start_race_for_keys(["ann", "bob"])[0]
    for text in ["resume arctic {key}", "x{key.upper_ascii()}x"] {
      expect send("ann", "say {text}\n") == "No: that has your key in it. Keep it to yourself.\n"
    }

    expect receive("bob") == ""
    expect_heard(["ann", "bob"], "say resume arctic KEY\n", "ann says: resume arctic KEY\n")
    idle_for(20, ["ann", "bob"])
    for name in ["ann", "bob"] { _ = receive(name) }
    expect_heard(["ann", "bob"], "say {key}\n", "ann says: {key}\n")
  })
}

const put_out: Str = "You've missed too many turns in a row.\n"

// Lets the turn that has just begun run out, and returns what each of these people hears of that.
fn wait_out_turn(names: [Str]) -> List<Text> {
  for name in names { _ = receive(name) }
  var news = ""
  for _ in 0..62 {
    if news == "" { news = receive(names[0]) }
  }

  [news] + names[1..].map(name => receive(name))
}

// Ann ends her turn, and Bob types these lines on his and lets it run out.
fn bob_dawdles(lines: Str) -> List<Text> {
  _ = send("ann", "end\n")
  expect not send("bob", lines).contains("No:")
  wait_out_turn(["ann", "bob"])
}

fn is_bob_out_of_time(heard: [Text]) -> Bool {
  heard.all(news => news.starts_with("bob is out of time.\n"))
}

test "a player who misses a third turn in a row is put out, though he looks, tries and talks"
    with scenarios {
  with_server(() => {
    key = start_race_for_keys(["ann", "bob"])[1]
    lines = each("look\nsay hm\n", "try m w\n")
    for _ in 1..=2 { expect is_bob_out_of_time(bob_dawdles(lines)) }

    heard = bob_dawdles(lines)
    expect heard[1] == "{put_out}bob leaves.\n"
    expect heard[0].starts_with("bob leaves.\nNight falls") and heard[0].contains("\nDay 4 ")
    expect heard[0].ends_with(own_prompt)

    expect send("bob", "resume arctic {key}\n") == wrong_key
    expect send("bob", "join arctic bob\n").ends_with("You can watch it, and play in the next.\n")
  })
}

test "a shove or a swim breaks a row of missed turns, though that turn runs out" with scenarios {
  with_server(() => {
    start_race(["ann", "bob"])
    move = each("swim 1 d2\n", "shove m w\n")
    for day in 1..=5 {
      expect is_bob_out_of_time(bob_dawdles(if day == 3 { move } else { "look\nsay hm\n" }))
    }

    expect bob_dawdles("")[1] == "{put_out}bob leaves.\n"
  })
}

test "a row of missed turns doesn't carry over into the next race" with scenarios {
  with_server(() => {
    start_race(["ann", "bob"])
    for _ in 1..=2 { expect is_bob_out_of_time(bob_dawdles("")) }
    idle_for(16, ["ann", "bob"])
    for _ in 19..=20 { expect is_bob_out_of_time(bob_dawdles("")) }

    _ = send("ann", "start 1\n")
    idle_for(each(0, 2), ["ann", "bob"])
    for _ in 0..2 { expect is_bob_out_of_time(bob_dawdles("")) }
    expect bob_dawdles("")[1] == "{put_out}bob leaves.\n"
  })
}

test "somebody who has only computers is put out only once another person comes" with scenarios {
  with_server(() => {
    _ = start_with_computers("add hal\n")
    for _ in 0..4 {
      expect wait_out_turn(["ann"])[0].starts_with("ann is out of time.\n")
    }

    gather("arctic", ["wes"])
    expect wait_out_turn(["ann", "wes"]) == ["{put_out}ann leaves.\n", "ann leaves.\n{called_off}"]
  })
}

test "a player is put out for missed turns whichever of the two is away, and though he resumed"
    with scenarios {
  with_server(() => {
    key = start_race_for_keys(["ann", "bob"])[1]
    for _ in 1..=2 { expect is_bob_out_of_time(bob_dawdles("")) }
    _ = send("ann", "end\n")
    close("bob")
    expect send("bob", "resume arctic {key}\n").ends_with(own_prompt)
    wait(30s)
    if each(false, true) {
      close("ann")
      expect wait_out_turn(["bob"]) == ["{put_out}bob leaves.\n"]
    } else {
      close("bob")
      expect wait_out_turn(["ann"])[0].starts_with("bob leaves.\nNight falls")
    }
  })
}

test "a player who's put out keeps his connection for an hour, however long he had been silent"
    with scenarios {
  with_turns_of(900, () => {
    players: List<Str> = ["ann", "bob"]
    start_race(players)
    _ = send("ann", each("", "loo"))
    expect not listen_for(74, players)["ann"].contains("ann leaves.")
    wait(70s)
    expect receive("ann") == "{put_out}ann leaves.\n"
    wait(59m)
    expect receive("ann") == ""
    wait(1m)
    expect receive("ann") == "You've been silent too long. Goodbye.\n"
  })
}
