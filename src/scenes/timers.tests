// Turns that run out of time, and players who keep missing them.
// Lets the turn that has just begun run out, and returns what each of these people hears of that.
import tasks
import server/scenarios { close, wait }
import /src/main
import ./helpers {
  called_off, catch_up, gather, idle_for, own_prompt, put_out, receive, send, start_race,
  with_server, wrong_key,
}

fn wait_out_turn(names: [Str]) -> List<Text> {
  catch_up(names)
  var news = ""
  for _ in 0..62 {
    if news == "" { news = receive(names[0]) }
  }

  [news] + names[1..].map(name => receive(name))
}

// Ann ends her turn, and Bob types these lines on his and lets it run out.
fn bob_dawdles(lines: Str) -> List<Text> {
  _ = send("ann", "end\n")
  expect not send("bob", lines).contains("No:")
  wait_out_turn(["ann", "bob"])
}

fn is_bob_out_of_time(heard: [Text]) -> Bool {
  heard.all(news => news.starts_with("bob is out of time.\n"))
}

test "a turn ends when its time is up, and the next player gets the whole time" with scenarios {
  with_server(() => {
    _ = start_race(["ann", "bob"])
    wait(50s)
    _ = send("ann", "shove m w\n")
    expect receive("bob") == "ann shoves M west.\n"
    wait(10s)
    news = receive("bob")
    expect news.starts_with("ann is out of time.\n@1 has to come up for air.\n")
    expect news.ends_with(own_prompt)

    wait(50s)
    expect receive("bob") == ""
    wait(10s)
    expect receive("bob").starts_with("bob is out of time.\n")
  })
}

test "a turn lasts five minutes by default, in every room at once" with scenarios {
  scenarios.run(main.main, settings: ["--listen", "127.0.0.1:8090"], () => {
    _ = tasks.map_index(20, i => send("p{i}", "join room{i} p{i}\nstart 1\n"))
    wait(298s)
    expect tasks.map_index(20, i => receive("p{i}")).all(news => news == "")
    wait(3s)
    expect tasks.map_index(20, i => receive("p{i}")).all(news => news.contains("is out of time."))
  })
}

test "nothing but a new turn restarts the clock" with scenarios {
  with_server(() => {
    _ = start_race(["ann", "bob", "cy"])
    wait(40s)
    _ = send("ann", "look\ntry m w\nshove d n\nshove m w\nswim 1 c3\n")
    _ = send("di", "join arctic di\nleave\n")
    _ = send("cy", "quit\n")
    expect receive("bob").ends_with("cy leaves.\n")
    wait(20s)
    expect receive("bob").starts_with("ann is out of time.\n")

    // When the player who's moving leaves, the next gets the whole time.
    wait(40s)
    _ = receive("ann")
    _ = send("bob", "quit\n")
    expect receive("ann").ends_with(own_prompt)
    wait(50s)
    expect receive("ann") == ""
    wait(10s)
    expect receive("ann").starts_with("ann is out of time.\n")
  })
}

test "a turn ends once, if its player ends it or leaves just as time runs out" with scenarios {
  with_server(() => {
    _ = start_race(["ann", "bob", "cy"])
    line = each("end\n", "leave\n")
    wait(57s + 250ms * each(0..16))  // These fall on both sides of the deadline.
    _ = simulate(only: [], () => send("ann", line))
    wait(10s)
    news = receive("bob")
    expect news.count("Your turn") == 1 and not news.contains("Waiting for")
  })
}

test "an abandoned race runs out its twenty days, and then its clock stops" with scenarios {
  with_server(() => {
    _ = start_race(["ann"])
    var news = ""
    for _ in 0..25 {
      wait(60s)
      news.add(receive("ann"))
    }

    expect news.count("ann is out of time.") == 20
    expect news.ends_with("Nobody reached the bay. Type start for another.\n")
  })
}

test "a player who misses a third turn in a row is put out, though he looks, tries and talks"
    with scenarios {
  with_server(() => {
    key = start_race(["ann", "bob"]).key_of("bob")
    lines = each("look\nsay hm\n", "try m w\n")
    for _ in 1..=2 { expect is_bob_out_of_time(bob_dawdles(lines)) }

    heard = bob_dawdles(lines)
    expect heard[1] == "{put_out}bob leaves.\n"
    expect heard[0].starts_with("bob leaves.\nNight falls") and heard[0].contains("\nDay 4 ")
    expect heard[0].ends_with(own_prompt)

    expect send("bob", "resume arctic {key}\n") == wrong_key
    expect send("bob", "join arctic bob\n").ends_with("You can watch it, and play in the next.\n")
  })
}

test "a third missed turn forfeits even on the last day, and the result stays to be looked at"
    with scenarios {
  with_server(() => {
    _ = start_race(["ann", "bob"])
    idle_for(17, ["ann", "bob"])
    for _ in 18..=19 { expect is_bob_out_of_time(bob_dawdles("")) }

    heard = bob_dawdles("")
    expect heard[1] == "{put_out}bob leaves.\n"
    result = send("ann", "look\n")
    expect heard[0] == "bob leaves.\n{result}"
    expect result.starts_with("\nDay 20 of 20.") and not result.contains("bob")
    expect result.ends_with("The race is over. Nobody reached the bay. Type start for another.\n")
  })
}

test "a shove or a swim breaks a row of missed turns, though that turn runs out" with scenarios {
  with_server(() => {
    _ = start_race(["ann", "bob"])
    move = each("swim 1 d2\n", "shove m w\n")
    for day in 1..=5 {
      expect is_bob_out_of_time(bob_dawdles(if day == 3 { move } else { "look\nsay hm\n" }))
    }

    expect bob_dawdles("")[1] == "{put_out}bob leaves.\n"
  })
}

test "a row of missed turns doesn't carry over into the next race" with scenarios {
  with_server(() => {
    _ = start_race(["ann", "bob"])
    for _ in 1..=2 { expect is_bob_out_of_time(bob_dawdles("")) }
    idle_for(16, ["ann", "bob"])
    for _ in 19..=20 { expect is_bob_out_of_time(bob_dawdles("")) }

    _ = send("ann", "start 1\n")
    idle_for(each(0, 2), ["ann", "bob"])
    for _ in 0..2 { expect is_bob_out_of_time(bob_dawdles("")) }
    expect bob_dawdles("")[1] == "{put_out}bob leaves.\n"
  })
}

test "somebody who has only computers is put out only once another person comes" with scenarios {
  with_server(() => {
    _ = start_race(["ann"], "add hal\n")
    for _ in 0..4 {
      expect wait_out_turn(["ann"])[0].starts_with("ann is out of time.\n")
    }

    gather("arctic", ["wes"])
    expect wait_out_turn(["ann", "wes"]) == ["{put_out}ann leaves.\n", "ann leaves.\n{called_off}"]
  })
}

test "a player is put out for missed turns whichever of the two is away, and though he resumed"
    with scenarios {
  with_server(() => {
    key = start_race(["ann", "bob"]).key_of("bob")
    for _ in 1..=2 { expect is_bob_out_of_time(bob_dawdles("")) }
    _ = send("ann", "end\n")
    close("bob")
    expect send("bob", "resume arctic {key}\n").ends_with(own_prompt)
    wait(30s)
    if each(false, true) {
      close("ann")
      expect wait_out_turn(["bob"]) == ["{put_out}bob leaves.\n"]
    } else {
      close("bob")
      expect wait_out_turn(["ann"])[0].starts_with("bob leaves.\nNight falls")
    }
  })
}
