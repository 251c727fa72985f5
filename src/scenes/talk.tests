// What people say to their room.
import tasks
import server/scenarios { close, wait, write_bytes }
import ./helpers {
  catch_up, expect_heard, gather, idle_for, receive, send, start_race, type_start, wait_until,
  with_server,
}

const said_too_much: Str = "No: you've said too much. Try again shortly.\n"

// Ann and then Bob are in arctic, and Di is in baffin.
fn with_two_rooms(scenario: fn()) {
  with_server(() => {
    gather("arctic", ["ann", "bob"])
    gather("baffin", ["di"])
    scenario()
    expect receive("di") == ""
  })
}

test "what's said is heard as it was typed, and only in the speaker's room" with scenarios {
  with_two_rooms(() => {
    expect_heard(["ann", "bob"], "say Ready, Bob?\n", "ann says: Ready, Bob?\n")
    expect_heard(["bob", "ann"], "SAY   Sea 1,  OK  \n", "bob says: Sea 1,  OK\n")
  })
}

test "a player may talk out of turn, and so may a watcher" with scenarios {
  with_two_rooms(() => {
    _ = send("ann", "start 1\n")
    gather("arctic", ["cy"])
    catch_up(["ann", "bob"])
    expect_heard(["bob", "ann", "cy"], "say your go\n", "bob says: your go\n")
    expect_heard(["cy", "ann", "bob"], "say Bonne chance, Zoë\n", "cy says: Bonne chance, Zoë\n")
  })
}

test "what's said is no command, and uses up no shove or swim" with scenarios {
  with_two_rooms(() => {
    _ = type_start(["ann", "bob"])
    expect_heard(["ann", "bob"], "say end\n", "ann says: end\n")
    expect send("ann", "shove M w\n").starts_with("ann shoves M west.\n")
    expect send("ann", "say sorry\n") == "ann says: sorry\n"
    expect send("ann", "swim 1 c3\n").starts_with("@1 swims from b2 to c3.\n")
  })
}

test "talking gives no more time for a turn" with scenarios {
  with_two_rooms(() => {
    start = type_start(["ann", "bob"]).at
    wait_until(start, 50s)
    expect_heard(["ann", "bob"], "say still thinking\n", "ann says: still thinking\n")
    wait_until(start, 57s)
    for name in ["ann", "bob"] { expect receive(name) == "" }
    wait_until(start, 61s)
    for name in ["ann", "bob"] { expect receive(name).starts_with("ann is out of time.\n") }
  })
}

test "say needs some plain text, in a room or out of one" with scenarios {
  with_two_rooms(() => {
    _ = receive("stranger")
    for name in ["ann", "stranger"] {
      expect send(name, "say\nsay   \nsay\r\n")
        == "No: give some words, as in say good luck.\n".repeat(3)
      for byte in [u8('\t'), 0x1b, '\r', 0xff] {
        expect write_bytes(name, concat(["say a", [byte], "b\n"]), 1s).bytes()
          == "No: say takes plain text only.\n"
      }
    }

    expect receive("bob") == ""
    expect_heard(["ann", "bob"], "say hi\r\n", "ann says: hi\n")
  })
}

test "what's said has to fit in a line" with scenarios {
  with_two_rooms(() => {
    longest = "x".repeat(252)
    expect_heard(["ann", "bob"], "say {longest}\n", "ann says: {longest}\n")
    expect send("ann", "say {longest}x\n") == "No: that line is too long.\n"
    expect receive("bob") == ""
  })
}

test "somebody who's in no room can neither talk nor hear" with scenarios {
  with_two_rooms(() => {
    _ = receive("stranger")
    _ = send("bob", "leave\n")
    for name in ["stranger", "bob"] {
      expect send(name, "say hello\n") == "No: you aren't in a room. Type join ROOM NAME.\n"
    }

    expect send("ann", "say bye\n") == "bob leaves.\nann says: bye\n"
    for name in ["stranger", "bob"] { expect receive(name) == "" }
    expect not send("bob", "join arctic bob\n").contains("bye")
  })
}

test "a player who's away never hears what was said, and a computer doesn't answer" with scenarios {
  with_two_rooms(() => {
    _ = send("ann", "add hal\n")
    key = type_start(["ann", "bob"]).key_of("bob")
    view = send("bob", "look\n")
    close("bob")
    expect receive("ann") == "bob has lost the connection.\n"
    expect send("ann", "say are you there?\n") == "ann says: are you there?\n"

    wait(10s)
    _ = receive("bob")
    expect send("bob", "resume arctic {key}\n") == "bob is back.\n{view}"
    expect receive("ann") == "bob is back.\n"
    expect_heard(["bob", "ann"], "say back now\n", "bob says: back now\n")
  })
}

test "when people talk at once, they all hear the same whole lines in the same order"
    with scenarios {
  with_server(() => {
    names: List<Str> = ["ann", "bob", "cy"]
    gather("arctic", names)
    replies = simulate(only: [], () => tasks.map(names, name => send(name, "say 1\nsay 2\n")))
    heard = List.filled_by(3, at => replies[at] + receive(names[at]))
    expect heard.all(text => text == heard[0]) and heard[0].lines().size == 6
    for name in names {
      expect heard[0].lines().filter(line => line.starts_with(name)).join(", ")
        == "{name} says: 1, {name} says: 2"
    }
  })
}

test "a racer can't say her key while it works" with scenarios {
  with_server(() => {
    key = start_race(["ann", "bob"]).key_of("ann")
    for text in ["resume arctic {key}", "x{key.upper_ascii()}x"] {
      expect send("ann", "say {text}\n") == "No: that has your key in it. Keep it to yourself.\n"
    }

    expect receive("bob") == ""
    expect_heard(["ann", "bob"], "say resume arctic KEY\n", "ann says: resume arctic KEY\n")
    idle_for(20, ["ann", "bob"])
    catch_up(["ann", "bob"])
    expect_heard(["ann", "bob"], "say {key}\n", "ann says: {key}\n")
  })
}

test "a person may say ten lines in thirty seconds, and a resume gives her no more" with scenarios {
  with_server(() => {
    key = start_race(["ann", "bob"]).key_of("ann")
    first_line = Clock.monotonic()
    lines = List.filled_by(10, i => "say {i + 1}\n").join("")
    heard = lines.replace("say", "ann says:")
    expect send("ann", "say\n{lines}") == "No: give some words, as in say good luck.\n{heard}"
    expect send("ann", "say 11\n") == said_too_much
    expect receive("bob") == heard

    expect send("ann", "say {key}\n") == "No: that has your key in it. Keep it to yourself.\n"
    expect send("ann", "shove M w\n").starts_with("ann shoves M west.\n")
    _ = receive("bob")
    expect_heard(["bob", "ann"], "say hi\n", "bob says: hi\n")

    close("ann")
    expect send("ann", "resume arctic {key}\n").contains("ann is back.")
    wait_until(first_line, 25s)
    expect send("ann", "say 12\n") == said_too_much
    _ = receive("bob")
    wait_until(first_line, 35s)
    expect_heard(["ann", "bob"], "say 13\n", "ann says: 13\n")
  })
}

test "each line counts against its speaker for thirty seconds from when it was said"
    with scenarios {
  with_server(() => {
    gather("arctic", ["ann"])
    (line, heard) = ("say hi\n", "ann says: hi\n")
    first_line = Clock.monotonic()
    expect send("ann", line) == heard
    wait_until(first_line, 20s)
    expect send("ann", line.repeat(9)) == heard.repeat(9)
    wait_until(first_line, 29s)
    expect send("ann", line) == said_too_much
    wait_until(first_line, 31s)
    expect send("ann", line.repeat(2)) == heard + said_too_much
    wait_until(first_line, 51s)
    expect send("ann", line.repeat(10)) == heard.repeat(9) + said_too_much
  })
}
