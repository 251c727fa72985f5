// Joining and leaving rooms.
import tasks
import server/scenarios { close, wait }
import ./helpers { gather, idle_for, own_prompt, receive, send, start_race, with_server }

test "a room hears who joins and leaves, and other rooms don't" with scenarios {
  with_server(() => {
    expect receive("ann").starts_with("Room to Breathe")
    expect send("ann", "join arctic ann\r\n").starts_with("ann joins. In the room: ann.\n")
    gather("baffin", ["cy"])
    gather("arctic", ["bob"])
    expect receive("ann").starts_with("bob joins. In the room: ann, bob.\n")

    expect send("bob", "join baffin bob\n") == "No: you're in a room already. Type leave first.\n"
    expect send("bob", "leave\n") == "bob leaves.\n"
    expect receive("ann") == "bob leaves.\n"
    expect send("bob", "leave\n") == "No: you aren't in a room. Type join ROOM NAME.\n"
    expect receive("cy") == ""
  })
}

test "a name is free again once its connection ends" with scenarios {
  with_server(() => {
    gather("arctic", ["ann", "bob"])
    expect send("other", "join arctic ANN\n").ends_with("has that name.\n")
    close("ann")
    expect receive("bob") == "ann leaves.\n"
    expect send("other", "join arctic ann\n").starts_with("ann joins. In the room: bob, ann.\n")
  })
}

test "of five players who join at once, four get in" with scenarios {
  with_server(() => {
    for i in 0..5 { _ = receive("p{i}") }
    replies = simulate(only: [], () => tasks.map_index(5, i => send("p{i}", "join arctic p{i}\n")))
    expect replies.count(reply => reply.contains(" joins.")) == 4
    expect replies.count(reply => reply == "No: that room is full.\n") == 1
  })
}

test "a room takes twenty joins a minute, not counting those it refuses or other rooms'"
    with scenarios {
  with_server(() => {
    gather("arctic", ["ann"])
    expect send("bob", "join arctic ann\n".repeat(30)).count("has that name.") == 30
    expect send("bob", "join arctic bob\nleave\n".repeat(19)).count("bob joins.") == 19

    wait(50s)
    _ = receive("cy")
    expect send("cy", "join arctic cy\n")
      == "No: that room has had too many joins. Try again in a minute.\n"
    expect send("cy", "join baffin cy\nleave\n").starts_with("cy joins.")
    wait(10s)
    expect send("cy", "join arctic cy\n").starts_with("cy joins. In the room: ann, cy.\n")
  })
}

test "a stranger who keeps joining and leaving can't put a player out of a race" with scenarios {
  with_server(() => {
    _ = start_race(["ann", "bob"])
    for _ in 0..4 { _ = send("cy", "join arctic cy\nleave\n".repeat(1000)) }
    expect not receive("ann").ends_with("You fell too far behind. Goodbye.\n")
    expect send("ann", "end\n").ends_with("Waiting for bob.\n")
  })
}

test "a latecomer watches, and a player who quits passes the turn on" with scenarios {
  with_server(() => {
    _ = start_race(["ann", "bob"])
    expect send("cy", "join arctic cy\n").ends_with("play in the next.\n")
    expect send("cy", "look\n").contains("@3 can reach")

    _ = send("ann", "quit\n")
    bobs_view = receive("bob")
    expect bobs_view.ends_with(own_prompt) and not bobs_view.contains("@2")
    expect receive("cy").ends_with("Waiting for bob.\n")

    _ = send("bob", "leave\n")
    expect receive("cy").contains("The race is over.")
    expect send("cy", "start\n").ends_with(own_prompt)
  })
}

test "a finished race outlasts a watcher, but not one of its players" with scenarios {
  with_server(() => {
    _ = start_race(["ann", "bob"])
    idle_for(20, ["ann", "bob"])
    gather("arctic", ["cy", "di"])
    close("di")
    _ = receive("cy")
    expect send("cy", "look\n").contains("The race is over.")

    close("bob")
    for name in ["ann", "cy"] {
      expect receive(name).ends_with("bob leaves.\n")
      expect send(name, "look\n") == "No: no race is on. Type start.\n"
    }

    expect send("cy", "start 1\n").ends_with("Waiting for ann.\n")
  })
}
