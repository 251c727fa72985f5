// Losing a connection during a race, and coming back with a key.
// Ann crosses sea 1 while Bob stays where he is. It's then his turn on the last day.
import tasks
import server/scenarios { close, wait, write_bytes }
import ./helpers {
  catch_up, gather, idle_for, own_prompt, receive, send, start_race, type_start, wait_until,
  with_server, with_turns_of, wrong_key,
}

fn bring_anns_whales_home() {
  days: List<Str> = [
    "shove G s, swim 1 a5, swim 3 i5, swim 2 e5",
    "shove D e, swim 1 a9, swim 2 e9, swim 3 i9",
    "shove D e, swim 1 d10, swim 2 f12, swim 3 i13",
    "shove D w, swim 3 j16, swim 2 i13, swim 1 d12",
    "shove F n, swim 3 i16, swim 2 j16, swim 1 f12",
    "shove F e, swim 3 h19, swim 1 f15, end",
    "swim 3 h23, swim 2 i16, swim 1 e18",
    "shove J s, swim 1 d21, swim 2 h19",
    "shove C n, swim 1 d24, swim 2 h23",
  ]

  for at, moves in days {
    if at > 0 { _ = send("bob", "end\n") }
    expect not send("ann", moves.replace(", ", "\n") + "\n").contains("No:")
  }

  expect receive("bob").ends_with(own_prompt)
}

test "a player who's away keeps her name and her place" with scenarios {
  with_server(() => {
    _ = start_race(["ann"])
    close("ann")
    expect send("other", "join arctic ann\n").ends_with("has that name.\n")
    gather("arctic", ["bob", "cy", "di"])
    expect send("other", "join arctic ed\n") == "No: that room is full.\n"

    close("di")
    expect receive("bob") == "di leaves.\n"
  })
}

test "a player who's away loses her turn as usual, and forfeits after the length of a turn"
    with scenarios {
  with_server(() => {
    start = start_race(["ann", "bob"])
    key = start.key_of("ann")
    expect start.news["bob"].ends_with("Waiting for ann.\n")
    wait_until(start.at, 20s)
    close("ann")
    expect receive("bob") == "ann has lost the connection.\n"

    wait_until(start.at, 58s)
    expect receive("bob") == ""
    wait_until(start.at, 61s)
    news = receive("bob")
    expect news.starts_with("ann is out of time.\n") and news.ends_with(own_prompt)

    wait_until(start.at, 78s)
    expect receive("bob") == ""
    wait_until(start.at, 81s)
    expect receive("bob") == "ann leaves.\n"
    expect send("ann", "resume arctic {key}\n").ends_with(wrong_key)
    expect send("bob", "end\n").ends_with(own_prompt)
  })
}

test "a player who has every whale home wins, though her connection drops" with scenarios {
  with_server(() => {
    _ = start_race(["ann", "bob"])
    bring_anns_whales_home()
    close("ann")
    expect receive("bob") == "ann has lost the connection.\n"

    ending = send("bob", "end\n")
    expect ending.contains("ann has 38 points: all in the bay.\n")
    expect ending.ends_with("The race is over. ann wins. Type start for another.\nann leaves.\n")
  })
}

test "however a race ends, a player who's away counts in its result, and then leaves"
    with scenarios {
  with_server(() => {
    _ = start_race(["ann", "bob"])
    bring_anns_whales_home()
    gather("arctic", ["cy"])
    close("ann")
    match each("end", "leave", "quit", "wait") {
      "wait" => wait(61s)
      line => _ = send("bob", "{line}\n")
    }

    expect receive("cy").ends_with("ann wins. Type start for another.\nann leaves.\n")
    expect send("new", "join arctic ann\n").contains("ann joins.")
  })
}

test "a player who's away leaves at once when a computer ends the race, and her name is free"
    with scenarios {
  with_server(() => {
    _ = start_race(["ann"], "add hal\n")
    gather("arctic", ["bob"])
    idle_for(7, ["ann"])
    turn_began = Clock.monotonic()
    wait_until(turn_began, 30s)
    close("ann")
    expect receive("bob").ends_with("Waiting for ann.\nann has lost the connection.\n")

    wait_until(turn_began, 61s)
    news = receive("bob")
    (before_map, map) = news.cut_text("\nDay 8 of 20.")
    expect before_map.starts_with("ann is out of time.\n") and before_map.contains("hal scores 13.")
    expect map is some(shown) and shown.contains("hal has 40 points: all in the bay.\n")
    expect news.ends_with("The race is over. hal wins. Type start for another.\nann leaves.\n")
    expect send("new", "join arctic ann\n")
      .contains("ann joins. In the room: hal (easy), bob, ann.\n")
  })
}

test "a half-played turn goes on where it was, with the time that's left" with scenarios {
  with_server(() => {
    start = start_race(["ann", "bob"])
    key = start.key_of("ann")
    _ = send("ann", "shove G s\nswim 1 a5\n")
    view = send("ann", "look\n")
    close("ann")
    wait_until(start.at, 30s)
    catch_up(["ann", "bob"])

    expect send("ann", "join arctic ann\n") == "No: somebody in that room has that name.\n"
    expect send("ann", "resume arctic {key.upper_ascii()}\n") == "ann is back.\n{view}"
    expect view.ends_with("Your turn: swim or end.\n")
    expect receive("bob") == "ann is back.\n"
    expect send("ann", "shove D e\n") == "No: you get one shove a turn, before you swim.\n"
    expect send("ann", "swim 1 a4\n") == "No: that whale has swum this turn.\n"
    expect send("ann", "swim 2 e5\n").starts_with("@2 swims from e1 to e5.\n")

    wait_until(start.at, 58s)
    expect receive("ann") == ""
    wait_until(start.at, 61s)
    expect receive("ann").starts_with("ann is out of time.\n")
  })
}

test "resuming closes a connection that's still open, which costs the player nothing"
    with scenarios {
  with_server(() => {
    start = start_race(["ann", "bob"])
    key = start.key_of("ann")
    _ = send("ann", each("", "swi", "x".repeat(300)))

    expect send("second", "resume arctic {key}\n").contains("\nann is back.\n\nDay 1 of 20.")
    farewell = write_bytes("ann", "", 1s)
    expect farewell.bytes() == "You've resumed elsewhere. Goodbye.\n" and farewell.is_closed()
    expect receive("bob") == "ann is back.\n"

    expect send("second", "shove G s\n").starts_with("ann shoves G south")
    wait(2m + 5s)
    expect send("second", "end\n").contains("ann ends the turn.\n")
    bobs_news = start.news["bob"] + receive("bob")
    expect not bobs_news.contains(key) and not bobs_news.contains("ann has lost")
  })
}

test "a lone racer finds the same map, and her key works until she gives up" with scenarios {
  with_server(() => {
    key = start_race(["ann"]).key_of("ann")
    view = send("ann", "look\n")
    close("ann")
    wait(30s)
    expect send("ann", "resume arctic {key}\n").ends_with("ann is back.\n{view}")

    _ = send("ann", each("quit\n", "leave\n"))
    expect send("other", "resume arctic {key}\n").ends_with(wrong_key)
  })
}

test "a key fits only its own room, and a room that's out of joins still takes it" with scenarios {
  with_server(() => {
    key = start_race(["ann", "bob"]).key_of("ann")
    _ = send("di", "join baffin ann\nstart 1\n")
    expect send("cy", "join arctic cy\nleave\n".repeat(20)).contains("too many joins")
    close("ann")
    _ = receive("ann")

    for room in ["baffin", "nowhere", "not-a-name"] {
      expect send("ann", "resume {room} {key}\n") == wrong_key
    }

    for guess in ["abcde12345", key[..9], "{key}0", "?"] {
      expect send("ann", "resume arctic {guess}\n") == wrong_key
    }

    expect send("ann", "resume {key}\n") == "No: name a room and your key, as in resume ROOM KEY.\n"
    expect send("di", "resume arctic {key}\n")
      == "No: you're in a room already. Type leave first.\n"
    expect send("ann", "resume arctic {key}\n").starts_with("ann is back.\n")
  })
}

test "a key is new for each player and race, and stops working when its race ends" with scenarios {
  with_server(() => {
    names: List<Str> = ["ann", "bob"]
    first = start_race(names)
    keys = names.map(name => first.key_of(name))
    idle_for(20, names)
    catch_up(names)
    expect send("other", "resume arctic {keys[0]}\n").ends_with(wrong_key)

    next = type_start(names)
    next_keys = names.map(name => next.key_of(name))
    expect Set.of(keys + next_keys).size == 4
    expect send("other", "resume arctic {keys[0]}\n") == wrong_key
    expect send("other", "resume arctic {next_keys[1]}\n").starts_with("bob is back.\n")
  })
}

test "when three connections give a key at once, just one is left playing" with scenarios {
  with_server(() => {
    key = start_race(["ann", "bob"]).key_of("ann")
    if each(false, true) { close("ann") }
    _ = simulate(only: [], () => tasks.map_index(3, i => send("new{i}", "resume arctic {key}\n")))
    catch_up(["ann", "new0", "new1", "new2"])
    expect receive("bob").ends_with("ann is back.\n".repeat(3))
    expect ["ann", "new0", "new1", "new2"].count(name => send(name, "look\n").contains("Your turn"))
      == 1
  })
}

test "a player may resume twenty times a minute, not counting refusals, rivals' or joins"
    with scenarios {
  with_turns_of(300, () => {
    start = start_race(["ann", "bob"])
    key = start.key_of("ann")
    expect send("cy", "resume arctic abcde12345\n".repeat(30)).count(wrong_key) == 30
    first_resume = Clock.monotonic()
    for i in 0..20 {
      expect send("ann{i}", "resume arctic {key}\n").contains("ann is back.")
    }

    wait_until(first_resume, 58s)
    expect send("cy", "resume arctic {key}\n".repeat(30))
      == "No: you've resumed too often. Try again in a minute.\n".repeat(30)
    expect send("ann19", "look\n").ends_with(own_prompt)
    expect send("bob2", "resume arctic {start.key_of("bob")}\n").contains("bob is back.")
    expect send("di", "join arctic di\n").contains("di joins.")

    wait_until(first_resume, 61s)
    expect send("cy", "resume arctic {key}\n").starts_with("ann is back.\n")
  })
}
