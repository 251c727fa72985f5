// The hour of silence after which a connection is dropped.
// Each of these connections reads all the while. Returns what each was sent.
import server/scenarios { wait }
import ./helpers {
  called_off, gather, idle_for, put_out, receive, send, start_race, wait_until, with_server,
  with_turns_of,
}

fn listen_for(minutes: Int, names: [Str]) -> Map<Text, Text> {
  var heard = Map<Text, Text>()
  for _ in 0..minutes {
    began = Clock.monotonic()
    for name in names { heard.get_or_insert(name, "").add(receive(name)) }
    wait_until(began, 1m)
  }

  heard
}

test "a player who's silent for an hour is dropped, however much they're told" with scenarios {
  with_server(() => {
    gather("arctic", ["ann", "bob"])
    for _ in 0..5 {
      wait(11m + 50s)
      _ = send("bob", "leave\njoin arctic bob\n")
      expect receive("ann") != ""
    }

    expect receive("bob") == ""
    wait(1m)
    expect receive("ann") == "You've been silent too long. Goodbye.\n"
    expect receive("bob") == "ann leaves.\n"
  })
}

test "players who wait out four long turns aren't dropped, but somebody in no room is"
    with scenarios {
  with_turns_of(900, () => {
    players: List<Str> = ["ann", "bob", "cy", "di"]
    _ = start_race(players)
    _ = receive("idler")
    expect listen_for(59, players + ["idler"])["idler"] == ""
    wait(50s)
    expect receive("idler") == ""
    wait(10s)
    expect receive("idler") == "You've been silent too long. Goodbye.\n"

    for _, news in listen_for(10, players) {
      expect news.contains("Day 2 of 20.") and not news.contains("Goodbye")
    }

    expect send("ann", "end\n").starts_with("ann ends the turn.\n")
  })
}

test "the hour of silence stops for all in a room while its race is on, and then starts afresh"
    with scenarios {
  with_turns_of(900, () => {
    unfinished_line = each("", "loo", "x".repeat(300))
    minutes_before = each(0, 50)
    is_abandoned = each(false, true)

    racers: List<Str> = ["ann", "bob", "cy"]
    gather("arctic", racers)
    _ = send("ann", unfinished_line)
    _ = listen_for(minutes_before, racers)
    _ = send("bob", "start 1\n")
    gather("arctic", ["watcher"])
    _ = send("watcher", unfinished_line)
    gather("baffin", ["elsewhere"])

    // Each racer may miss two turns, which takes ninety minutes.
    heard = listen_for(78, racers + ["watcher", "elsewhere"])
    for name, news in heard {
      expect news.contains("silent too long") == (name == "elsewhere")
    }

    if is_abandoned {
      for name in racers { _ = send(name, "\nleave\n") }
    } else {
      _ = send("ann", "\n")
      _ = send("cy", "end\n")
      idle_for(16, racers)
      _ = send("ann", unfinished_line)
      _ = listen_for(89, racers + ["watcher"])
    }

    while not receive("watcher").contains("The race is over.") {}
    ended = Clock.monotonic()
    silent: List<Str> = if is_abandoned { ["watcher"] } else { ["watcher", "ann"] }
    _ = listen_for(30, racers)
    _ = send("bob", "\n")
    wait_until(ended, 59m + 50s)
    for name in silent { expect receive(name) == "" }
    wait(10s)
    for name in silent {
      expect receive(name).ends_with("You've been silent too long. Goodbye.\n")
    }

    // Bob's hour counts from his last line, since that came after the race.
    wait(29m)
    expect not receive("bob").contains("Goodbye")
    wait(2m)
    expect receive("bob") == "You've been silent too long. Goodbye.\n"
  })
}

test "a watcher's hour of silence starts afresh when the race is called off" with scenarios {
  with_turns_of(900, () => {
    _ = start_race(["ann"], "add hal\n")
    gather("arctic", ["wes"])
    wait(14m)
    _ = send("ann", "leave\n")
    expect receive("wes").ends_with(called_off)
    wait(59m + 50s)
    expect receive("wes") == ""
    wait(10s)
    expect receive("wes") == "You've been silent too long. Goodbye.\n"
  })
}

test "a player who's put out keeps his connection for an hour, however long he had been silent"
    with scenarios {
  with_turns_of(900, () => {
    players: List<Str> = ["ann", "bob"]
    _ = start_race(players)
    _ = send("ann", each("", "loo"))
    expect not listen_for(74, players)["ann"].contains("ann leaves.")
    wait(70s)
    expect receive("ann") == "{put_out}ann leaves.\n"
    wait(59m)
    expect receive("ann") == ""
    wait(1m)
    expect receive("ann") == "You've been silent too long. Goodbye.\n"
  })
}
