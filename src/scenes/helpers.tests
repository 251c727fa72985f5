// What the scenes share. A scene runs the real main on a simulated network and clock, so a wait
// takes no time and a race between clients can be repeated.
import server/scenarios { wait, write_bytes }
import /src/main

pub const own_prompt: Str = "Your turn: shove, swim or end.\n"
pub const wrong_key: Str = "No: that key doesn't fit a race in that room.\n"
pub const called_off: Str = "The race is called off. Type start for another.\n"
pub const put_out: Str = "You've missed too many turns in a row.\n"

pub fn with_turns_of(seconds: Int, scenario: fn()) {
  settings: List<Text> = ["--listen", "127.0.0.1:8090", "--turn-seconds", "{seconds}"]
  scenarios.run(main.main, settings: settings, scenario)
}

pub fn with_server(scenario: fn()) { with_turns_of(60, scenario) }

// Sends text on the named connection, which stays open, and returns what arrives within a second.
pub fn send(connection: Str, text: Str) -> Text {
  write_bytes(connection, text, 1s).bytes().utf8_lossy()
}

pub fn receive(connection: Str) -> Text { send(connection, "") }

// Waits until this long after `start`.
pub fn wait_until(start: MonotonicTime, time: Duration) { wait(time - (Clock.monotonic() - start)) }

// Each of these people reads all that they've been sent.
pub fn catch_up(names: [Str]) {
  for name in names { _ = receive(name) }
}

// Each person joins under the name of their connection.
pub fn gather(room: Str, names: [Str]) {
  for name in names { _ = send(name, "join {room} {name}\n") }
  catch_up(names)
}

// When a race started, and what each person heard of that.
pub data Start { at: MonotonicTime, news: Map<Text, Text> }

pub fn Start.key_of(self, name: Str) -> Text {
  (_, rest) = @news[name].cut_text("If you lose your connection, type: resume arctic ")
  (rest else panic("no key was given")).lines()[0]
}

// The first of these people, who are in arctic already, starts a race on sea 1.
pub fn type_start(names: [Str]) -> Start {
  var start = Start { at: Clock.monotonic(), news: Map() }
  for name in names {
    start.news[name] = send(name, if name == names[0] { "start 1\n" } else { "" })
  }

  start
}

// These people join arctic, and the first types any lines that add computers, and starts a race.
pub fn start_race(names: [Str], adds: Str = "") -> Start {
  gather("arctic", names)
  if adds != "" { expect not send(names[0], adds).contains("No:") }
  type_start(names)
}

// These racers each type `end` as their turn comes, and read all that they're sent.
pub fn idle_for(days: Int, names: [Str]) {
  for _ in 0..days {
    for name in names { expect not send(name, "end\n").contains("No:") }
  }
}

// The first of these people types the line, and each of them hears just this.
pub fn expect_heard(names: [Str], line: Str, heard: Str) {
  for at, name in names {
    expect send(name, if at == 0 { line } else { "" }) == heard
  }
}
