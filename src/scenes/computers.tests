// Adding and removing computers, their turns, and races that are left to them.
// Ann types `end` on each turn. Returns all that she hears until the race is over.
import tasks
import server/scenarios { close, wait }
import ./helpers {
  called_off, catch_up, gather, idle_for, own_prompt, receive, send, start_race, type_start,
  wait_until, with_server, wrong_key,
}

fn idle_through_race() -> Text {
  var news = ""
  for _ in 0..20 {
    news.add(send("ann", "end\n"))
    if news.contains("The race is over.") { break }
  }

  news
}

test "a computer takes a name and a place as a person does, until it's removed" with scenarios {
  with_server(() => {
    _ = receive("bob")
    expect send("bob", "add hal\nremove hal\n")
      == "No: you aren't in a room. Type join ROOM NAME.\n".repeat(2)
    _ = send("ann", "join arctic ann\nadd hal\n")
    name_taken = "No: somebody in that room has that name.\n"
    expect send("ann", "add hal\nadd ann\n") == name_taken.repeat(2)
    expect send("bob", "join arctic hal\n") == name_taken
    expect send("ann", "add h@l\n") == "No: a name is 1 to 16 letters or digits.\n"
    expect send("ann", "add\nadd ivy tough\n")
      == "No: name a computer, as in add NAME [easy|hard].\n".repeat(2)
    expect send("ann", "remove\n") == "No: name a computer, as in remove NAME.\n"
    expect send("ann", "remove ann\nremove ivy\nremove h@l\n")
      == "No: no computer here has that name.\n".repeat(3)

    expect send("ann", "add ivy hard\n") == "ivy joins. In the room: ann, hal (easy), ivy (hard).\n"
    _ = send("ann", "add jo\n")
    expect send("ann", "add kit\n") == "No: that room is full.\n"
    expect send("bob", "join arctic bob\n") == "No: that room is full.\n"
    expect send("ann", "remove jo\n") == "jo leaves.\n"
    expect send("bob", "join arctic bob\n").starts_with("bob joins.")

    _ = send("bob", "start 1\n")
    for name in ["hal", "ann", "kit", "h@l"] {
      expect send("bob", "remove {name}\nadd {name}\n") == "No: a race is on already.\n".repeat(2)
    }
  })
}

test "adding a computer uses one of the room's twenty joins a minute" with scenarios {
  with_server(() => {
    gather("arctic", ["ann"])
    expect send("ann", "add hal\nremove hal\n".repeat(19)).count("hal joins.") == 19
    expect send("ann", "add hal\n")
      == "No: that room has had too many joins. Try again in a minute.\n"
    wait(1m)
    expect send("ann", "add hal\n") == "hal joins. In the room: ann, hal (easy).\n"
  })
}

test "removing a computer clears a finished race only if it played in it" with scenarios {
  with_server(() => {
    _ = start_race(["ann"], "add hal\n")
    _ = idle_through_race()
    expect send("ann", "add ivy\nremove ivy\nlook\n")
      .ends_with("hal wins. Type start for another.\n")
    expect send("ann", "remove hal\nlook\n") == "hal leaves.\nNo: no race is on. Type start.\n"
  })
}

test "when one member removes a computer as another starts, it either races or is gone"
    with scenarios {
  with_server(() => {
    gather("arctic", ["ann", "bob", "cy"])
    _ = send("ann", "add hal\n")
    lines = [("ann", "start 1\n"), ("bob", "remove hal\n"), ("cy", "remove hal\n")]
    replies = simulate(only: [], () => tasks.map(lines, ((name, line)) => send(name, line)))
    news = replies[0] + send("ann", "look\n")
    expect news.count("hal leaves.") == if news.contains("hal has 0 points") { 0 } else { 1 }
  })
}

test "a computer plays as its turn comes, in a person's words, and the same way in the next race"
    with scenarios {
  with_server(() => {
    _ = start_race(["ann"], "add hal\n")
    news = idle_through_race()
    days = news.split_text("ann ends the turn.\n").list()[1..]
    expect days[0].starts_with(
      "&1 swims from c2 to a4.\n&2 swims from f1 to c2.\n&3 swims from i2 to i6.\nNight falls.\n\nDay 2 "
    )
    expect days[2].starts_with("hal shoves D west")
    expect days.size == 8 and days.all(day => day.count("\nDay ") == 1)
    expect days[..7].all(day => day.ends_with(own_prompt)) and not news.contains("hal ends")
    expect days[7].ends_with(
      "hal has 40 points: all in the bay.\nThe race is over. hal wins. Type start for another.\n"
    )

    _ = send("ann", "start 1\n")
    expect send("ann", "look hal\n").contains("&3 can reach i6 h5 i5 j5 ")
    expect idle_through_race() == news
  })
}

test "a computer that moves first does so after the map, and the next player gets the whole time"
    with scenarios {
  with_server(() => {
    expect send("bob", "join arctic bob\nadd hal\n").ends_with(
      "Type start when everyone is here, or add NAME for a computer rival.\nhal joins. In the room: bob, hal (easy).\n"
    )
    expect send("ann", "join arctic ann\n")
      .contains("ann joins. In the room: bob, hal (easy), ann.\n")
    _ = send("bob", "leave\n")
    start = type_start(["ann"])
    news = start.news["ann"]
    expect news.contains("{start.key_of("ann")}\n\nDay 1 ") and news.count("resume arctic") == 1
    expect news.contains(
      "Waiting for hal.\n@1 swims from b2 to a5.\n@2 swims from e1 to b2.\n@3 swims from h2 to h5.\n\nDay 1 "
    )
    expect news.ends_with(own_prompt)

    wait_until(start.at, 58s)
    expect receive("ann") == ""
    wait_until(start.at, 61s)
    expect receive("ann").starts_with("ann is out of time.\nNight falls.\n@1 swims from a5 ")
  })
}

test "a hard computer wins in its own time, and with the same moves in the next race"
    with scenarios {
  with_server(() => {
    _ = start_race(["ann"], "add ivy hard\n")
    news = idle_through_race()
    expect news.ends_with("The race is over. ivy wins. Type start for another.\n")
    expect not news.contains("No:") and not news.contains("out of time")
    _ = send("ann", "start 1\n")
    expect idle_through_race() == news
  })
}

test "two hard computers each shove, and then swim from their easternmost whale back"
    with scenarios {
  with_server(() => {
    _ = send("ann", "join arctic ann\nadd hal hard\nadd ivy hard\nstart 30\n")
    expect send("ann", "end\n").starts_with("""
      ann ends the turn.
      hal shoves N south, which pushes E.
      &1 swims from b2 to a5.
      &3 swims from h2 to g5.
      &2 swims from e1 to f4.
      ivy shoves N north.
      %1 swims from c2 to a4.
      %3 swims from i2 to h5.
      %2 swims from f1 to h2.
      Night falls.
      """)
  })
}

test "a computer races on while its rival is away, and goes when she forfeits" with scenarios {
  with_server(() => {
    key = start_race(["ann"], "add hal\n").key_of("ann")
    wait(20s)
    close("ann")
    wait(50s)
    view = send("ann", "resume arctic {key}\n")
    expect view.contains("\nDay 2 ") and view.contains("hal has 0 points: &1 a4, &2 c2, &3 i6.\n")
    expect view.ends_with(own_prompt)

    close("ann")
    wait(2m)
    expect send("ann", "resume arctic {key}\n").ends_with(wrong_key)
    expect send("bob", "join arctic bob\n").contains("bob joins. In the room: bob.\n")
  })
}

test "a race is called off when its last person leaves, and its computers stay for a watcher"
    with scenarios {
  with_server(() => {
    _ = start_race(["ann"], each("add hal hard\n", "add hal\nADD Ivy EASY\n"))
    gather("arctic", ["wes"])
    expect not send("ann", each("leave\n", "quit\n")).contains(called_off)
    expect receive("wes") == "ann leaves.\n{called_off}"
    expect send("wes", "look\n") == "No: no race is on. Type start.\n"

    news = send("wes", "start 1\n")
    expect news.contains("hal has 0 points") and news.contains("wes has 0 points")
    expect news.ends_with(own_prompt)

    _ = send("wes", "leave\n")
    expect send("di", "join arctic di\n").contains("di joins. In the room: di.\n")
  })
}

test "somebody who's away is still racing, and the race is called off only as she forfeits"
    with scenarios {
  with_server(() => {
    start = start_race(["ann", "bob"], "add hal hard\n")
    gather("arctic", ["wes"])
    bob_leaves_first = each(false, true)
    if bob_leaves_first { _ = send("bob", "leave\n") }
    wait_until(start.at, 20s)
    close("ann")
    if not bob_leaves_first { _ = send("bob", "leave\n") }
    expect receive("wes").lines().sorted() == ["ann has lost the connection.", "bob leaves."]

    wait_until(start.at, 77s)
    news = receive("wes")
    expect news.starts_with("ann is out of time.\nhal shoves ")
    expect news.contains("\nDay 2 ") and news.ends_with("Waiting for ann.\n")
    wait_until(start.at, 81s)
    expect receive("wes") == "ann leaves.\n{called_off}"
  })
}

test "a race with a computer goes on for its last person, and is called off even on its last day"
    with scenarios {
  with_server(() => {
    _ = start_race(["ann", "bob"], "add hal\n")
    gather("arctic", ["wes"])
    _ = send("ann", "leave\n")
    expect receive("wes").ends_with("Waiting for bob.\n")

    idle_for(7, ["bob"])  // Hal gets home on day 8.
    expect receive("wes").contains("\nDay 8 ")
    _ = send("bob", "leave\n")
    expect receive("wes") == "bob leaves.\n{called_off}"
  })
}

test "a race is called off though a computer has every whale home" with scenarios {
  with_server(() => {
    _ = send("wes", "join arctic wes\nadd hal\n")
    gather("arctic", ["ann"])
    _ = send("wes", "leave\n")  // So hal moves first.
    _ = type_start(["ann"])
    gather("arctic", ["wes"])
    idle_for(6, ["ann"])
    view = send("ann", "end\n")
    expect view.contains("\nDay 8 ") and view.ends_with(own_prompt)
    expect view.contains("hal has 40 points: all in the bay.\n")
    catch_up(["wes"])

    expect send("ann", "leave\n") == "ann leaves.\n"
    expect receive("wes") == "ann leaves.\n{called_off}"
    expect send("wes", "look\n") == "No: no race is on. Type start.\n"
  })
}
