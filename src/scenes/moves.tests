// Starting a race, and playing its turns.
import tasks
import server/scenarios
import ./helpers {
  catch_up, gather, own_prompt, receive, send, start_race, type_start, with_server,
}

test "a race starts for the whole room, and each player sees where their own pod can breathe"
    with scenarios {
  with_server(() => {
    gather("arctic", ["ann", "bob"])
    expect send("ann", "look\n") == "No: no race is on. Type start.\n"

    start = type_start(["bob", "ann"])
    bobs_view = start.news["bob"]
    expect bobs_view.starts_with(
      "bob starts a race on sea 1.\nIf you lose your connection, type: resume arctic {start.key_of("bob")}\n\nDay 1 of 20."
    )
    expect bobs_view.contains("&3 can reach i6 h5 i5 j5 ")
      and not bobs_view.contains("@3 can reach")
    expect bobs_view.ends_with("Waiting for ann.\n")
    expect start.news["ann"].ends_with(own_prompt)

    expect send("ann", "look bob\n").contains("&3 can reach i6 h5 i5 j5 ")
    expect send("ann", "look cy\n") == "No: nobody of that name is racing here.\n"
    expect send("ann", "start\n") == "No: a race is on already.\n"
  })
}

test "a race with no sea's number is on a random one" with scenarios {
  with_server(() => {
    openings = List.filled_by(3, i => {
      _ = send("p{i}", "join room{i} ann\n")
      Text(send("p{i}", "start\n").lines()[0])
    })

    expect openings.all(line => line.starts_with("ann starts a race on sea "))
    expect Set.of(openings).size == 3
  })
}

test "a turn is played, and everyone hears of it" with scenarios {
  with_server(() => {
    _ = start_race(["ann", "bob"])
    expect send("ann", "shove d north\n") == "No: land blocks that shove, and nothing moves.\n"
    expect send("ann", "shove z north\n") == "No: there's no such floe.\n"
    after_shove = send("ann", "shove M west\n")
    expect after_shove.starts_with("ann shoves M west.\n")
    expect after_shove.contains("@1, under the ice, can reach a3 b3 c3 a2 a1 b1 c1\n")
    expect after_shove.ends_with("Your turn: swim or end.\n")

    expect send("ann", "swim 1 d4\n") == "No: that's farther than the whale's breath.\n"
    expect send("ann", "swim 1 c3\n").starts_with("@1 swims from b2 to c3.\n@2 can reach ")
    _ = send("ann", "swim @2 e4\n")
    expect send("ann", "swim 3 h5\n").ends_with("Waiting for bob.\n")

    news = receive("bob")
    expect news.starts_with(
      "ann shoves M west.\n@1 swims from b2 to c3.\n@2 swims from e1 to e4.\n"
    )
    expect news.ends_with(own_prompt)
    expect send("bob", "end\n").starts_with(
      "bob ends the turn.\n&1 has to come up for air.\n&1 swims from c2 to c1.\nNight falls.\n\nDay 2"
    )
  })
}

test "a player sees which shoves are allowed, and can try one in private" with scenarios {
  with_server(() => {
    _ = start_race(["ann", "bob"])
    before = send("ann", "look\n")
    expect before.contains("Shoves: A:nesw B:ne C:ne D:ew ") and before.contains(" M:nsw ")

    tried = send("ann", "try m w\n")
    expect tried.contains("@1, under the ice, can reach a3 b3 c3 a2 a1 b1 c1\n")
    expect tried.contains("Nothing moves until ann shoves M west.\n")
    expect send("ann", "try d n\n") == "No: land blocks that shove, and nothing moves.\n"
    expect send("ann", "look\n") == before
    expect receive("bob") == ""
  })
}

test "nobody moves out of turn, from the sidelines, or with a rival's whale" with scenarios {
  with_server(() => {
    _ = start_race(["ann", "bob"])
    gather("arctic", ["cy"])
    gather("baffin", ["di"])
    catch_up(["ann", "bob"])
    before = send("ann", "look\n")

    for line in ["shove m w\n", "try m w\n", "swim 1 a1\n", "end\n"] {
      expect send("bob", line) == "No: it isn't your turn.\n"
      expect send("cy", line) == "No: you're only watching this race.\n"
      expect send("di", line) == "No: no race is on. Type start.\n"
    }

    expect send("ann", "swim &1 a1\n") == "No: you have no such whale at sea.\n"
    expect send("ann", "look\n") == before
  })
}

test "when players start and shove at once, there's one race and one shove" with scenarios {
  with_server(() => {
    names: List<Str> = ["ann", "bob", "cy"]
    gather("arctic", names)
    replies = simulate(
      only: [],
      () => tasks.map(names, name => send(name, "start 1\nshove m w\nshove m s\n")),
    )
    for at, name in names {
      heard = replies[at] + receive(name)
      expect heard.count(" starts a race") == 1
      expect heard.count(" shoves ") == 1 and heard.contains("ann shoves M west.")
    }
  })
}
