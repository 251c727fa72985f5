// People who don't read all that they're sent, whether it's news or talk.
import tasks
import server/scenarios { wait }
import ./helpers {
  expect_heard, gather, idle_for, own_prompt, receive, send, start_race, with_server, with_turns_of,
}

const long_line: Text = "say {"x".repeat(252)}\n"

// Di says ten long lines and leaves, and hears all of them. By coming back, he gets ten more.
fn drop_in() {
  expect send("di", "join arctic di\n{long_line.repeat(10)}leave\n").count("di says: ") == 10
}

// Di says 120 KB in a little over two minutes, and these people hear all of it.
fn flood(listeners: [Str]) {
  for minute in 0..3 {
    if minute > 0 { wait(1m) }
    for _ in 0..15 {
      drop_in()
      for name in listeners {
        expect receive(name).count("di says: {"x".repeat(252)}\n") == 10
      }
    }
  }
}

test "a watcher who stops reading doesn't hold up the race, and is dropped" with scenarios {
  with_server(() => {
    _ = start_race(["ann", "cy"])
    gather("arctic", ["bob"])

    // The race's maps are more than bob's connection can hold unread.
    for day in 1..=20 {
      expect send("ann", "end\n").ends_with("Waiting for cy.\n")
      expect send("cy", "end\n").ends_with(
        if day < 20 {
          "Waiting for ann.\n"
        } else {
          "Nobody reached the bay. Type start for another.\n"
        }
      )
    }

    expect receive("ann").contains("The race is over. Nobody reached the bay.")
    wait(50s)
    expect receive("ann") == ""
    wait(10s)
    expect receive("ann") == "bob leaves.\n"
  })
}

test "a watcher who pauses through a whole race and the first day of the next loses nothing"
    with scenarios {
  with_server(() => {
    // Long names make for more news.
    racers: List<Str> = ["ann", "bobbobbobbobbobb", "didididididididi"]
    (days_before, maps) = each((0, 60), (1, 57))
    _ = start_race(racers)
    idle_for(days_before, racers)
    gather("arctic", ["cy"])
    idle_for(20 - days_before, racers)
    _ = send("ann", "start 1\n")
    idle_for(1, racers)
    expect not receive("ann").contains("cy has lost the connection.")

    (watched, raced) = receive("cy").cut_text("ann starts a race on sea 1.\n")
    expect watched.count("\nDay ") == maps
    expect watched.ends_with("Nobody reached the bay. Type start for another.\n")
    expect raced is some(news) and news.count("\nDay ") == 4 and news.ends_with(own_prompt)
    expect raced is some(news) and news.starts_with("If you lose your connection, type: resume ")
  })
}

test "a flood of talk doesn't put out a racer who isn't reading, or cost her any news"
    with scenarios {
  with_turns_of(600, () => {
    gather("arctic", ["bob", "ann"])
    if each(false, true) { flood(["bob"]) }
    wait(1m)
    _ = send("bob", "start 1\n")
    for _ in 0..2 {
      flood(["bob"])
      wait(1m)
    }

    _ = send("bob", "shove m w\nend\n")
    wait(2m)
    expect receive("bob") == ""

    lines = receive("ann").lines().map(line => Text(line))
    expect lines.all(line => not line.contains(" says: ") or line.ends_with("x".repeat(252)))
    expect lines.has("bob starts a race on sea 1.") and lines.has("bob shoves M west.")
    expect lines.last() == own_prompt.trim()

    expect_heard(["bob", "ann"], "say sorry\n", "bob says: sorry\n")
    expect send("ann", "end\n").ends_with("Waiting for bob.\n")
  })
}

test "somebody who keeps up hears all of a flood, though another doesn't" with scenarios {
  with_turns_of(300, () => {
    _ = start_race(["ann", "bob", "cy"])
    flood(["ann", "bob"])
  })
}

test "a racer's moves are heard in the middle of a flood, whether or not she's keeping up"
    with scenarios {
  with_turns_of(300, () => {
    _ = start_race(["ann", "bob"])
    if each(false, true) { flood(["bob"]) }
    wait(1m)
    var heard = ""
    _ = tasks.all(
      () => for _ in 0..15 {
        drop_in()
        heard.add(receive("bob"))
      },
      () => {
        wait(500ms)
        _ = send("ann", "shove m w\n")
      },
    )
    expect heard.contains("ann shoves M west.\n")
  })
}
