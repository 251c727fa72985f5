import tasks
import ./pictures { cell, sea_of }

const ann = ClientId(1)
const bob = ClientId(2)

// Ann and Bob have just started a race, whose sea is then swapped for this one.
fn room_of(picture: [Str], whales: [(Str, Str)]) -> Room {
  var room = Room("arctic")
  _ = room.join(ann, "ann", Clock.monotonic())
  _ = room.join(bob, "bob", Clock.monotonic())
  _ = room.start(ann, 1)
  room.race = Race(sea_of(picture, whales))
  room
}

fn heard_by(client: ClientId, messages: [Message]) -> Text {
  messages.filter(message => message.to == client).map(message => message.text).join("")
}

fn first_whale_to(place: Str) -> Swim { Swim { pod: none, number: 1, to: cell(place) } }

test "everyone hears of an arrival, and of who wins" {
  (bobs_place, bobs_line, outcome) = each(
    ("c22", "bob has 0 points: &1 c22.\n", "ann wins."),
    ("c23", "bob has 20 points: all in the bay.\n", "ann and bob share the win."),
  )
  reader = each(ann, bob)
  var room = room_of([], [("@1", "a20"), ("&1", "c20")])
  expect heard_by(reader, room.swim(ann, first_whale_to("a23")))
    .starts_with("@1 swims from a20 to a23.\n@1 is in the bay! ann scores 20.\n")
  expect heard_by(reader, room.swim(bob, first_whale_to(bobs_place))).ends_with(
    "ann has 20 points: all in the bay.\n{bobs_line}The race is over. {outcome} Type start for another.\n"
  )
}

test "a pod that gets home and leaves before the day is out ends nothing, and wins nothing" {
  var room = room_of([], [("@1", "a20"), ("&1", "c16")])
  _ = room.swim(ann, first_whale_to("a23"))
  expect heard_by(bob, room.leave(ann)) == "ann leaves.\n"
  expect heard_by(bob, room.swim(bob, first_whale_to("c20"))).contains("Night falls.\n\nDay 2 ")

  ending = heard_by(bob, room.swim(bob, first_whale_to("c23")))
  expect ending.ends_with(
    "bob has 19 points: all in the bay.\nThe race is over. bob wins. Type start for another.\n"
  )
  expect not ending.contains("ann")
}

test "a player who comes back only watches the race that they left" {
  var room = room_of([], [("@1", "a1"), ("&1", "c1")])
  _ = room.leave(ann)
  _ = room.join(ann, "ann", Clock.monotonic())
  _ = room.end_turn(bob)
  expect room.end_turn(ann) fails :only_watching
  expect room.look(bob, "ann") fails :no_such_player
}

test "a shove names the floes that it pushes, and a night counts the cells that freeze" {
  var room = room_of([".AB.#.#"], [("@1", "e1"), ("&1", "f1")])
  expect heard_by(bob, room.shove(ann, Shove { floe: 0, direction: :east }))
    == "ann shoves A east, which pushes B.\n"
  for client in [ann, bob, ann] { _ = room.end_turn(client) }
  expect heard_by(ann, room.end_turn(bob)).contains("Night falls, and ice closes 1 cell.\n")
}

test "a player who can neither shove nor swim is told so, and can still end the turn" {
  var room = room_of([".#", "##"], [("@1", "a1"), ("&1", "e1")])
  expect heard_by(ann, room.look(ann, none))
    .ends_with("@1 can reach nothing\nNo floe can be shoved.\nYour turn: shove, swim or end.\n")
  expect heard_by(ann, room.end_turn(ann)).ends_with("Waiting for bob.\n")
}

test "a view marks only the whales that may still swim, and gives today's points" {
  cy = ClientId(3)
  var room = room_of([], [("@1", "a1"), ("&1", "c1"), ("&2", "e1")])
  _ = room.join(cy, "cy", Clock.monotonic())
  for client in [ann, bob, ann] { _ = room.end_turn(client) }
  _ = room.swim(bob, first_whale_to("c2"))

  // A watcher sees the pod whose turn it is.
  view = heard_by(cy, room.look(cy, none))
  expect view.starts_with("\nDay 2 of 20. A whale that reaches the bay today scores 19.\n")
  expect view.count(" can reach ") == 1 and view.contains("&2 can reach ")
}

test "the result doesn't say that nobody reached the bay, when a player did and then left" {
  var room = room_of([], [("@1", "a20"), ("&1", "c1")])
  expect heard_by(bob, room.swim(ann, first_whale_to("a23"))).contains("@1 is in the bay!")
  _ = room.leave(ann)
  for _ in 1..20 { _ = room.end_turn(bob) }
  expect heard_by(bob, room.end_turn(bob))
    .ends_with("The race is over. Everyone who scored has left. Type start for another.\n")
}

test "a race is on the sea whose number was given" (seed: Seed) {
  var room = Room("arctic")
  _ = room.join(ann, "ann", Clock.monotonic())
  expect heard_by(ann, room.start(ann, seed)).starts_with("ann starts a race on sea {seed}.\n")
  expect room.game().sea.ice.pack.floes == generate.new_sea(seed, 1).ice.pack.floes
}

test "of a turn and an absence that have both run out, the one that began first ends first" {
  var room = room_of([], [("@1", "a1"), ("&1", "c1")])
  start = Clock.monotonic()
  room.turn_began = start + 1ms
  (away_after, first) = each((0ms, Timer.absence(ann)), (1ms, Timer.turn), (2ms, Timer.turn))
  _ = room.mark_away(ann, start + away_after)
  expect room.overdue_timer(start + 59s, 60s) is none
  expect room.overdue_timer(start + 61s, 60s) == first
}

test "a player who's away doesn't forfeit once her whales are home, even if one came up there" {
  var room =
    room_of(["...................AA", "...................AA"], [("@1", "a22"), ("&1", "c1")])
  start = Clock.monotonic()
  _ = room.shove(ann, Shove { floe: 0, direction: :east })
  _ = room.mark_away(ann, start + 1s)
  _ = tasks.sleep(60s)
  expect heard_by(bob, room.end_overdue_turn()).contains("@1 is in the bay!")
  expect room.overdue_timer(start + 119s, 60s) is none
  expect room.overdue_timer(start + 120s, 60s) == :turn
}

test "a computer says that it ends its turn only if a whale of its didn't swim" {
  (place, news) = each(("a1", "hal ends the turn.\n"), ("e1", "&1 swims from e1 to e5.\n"))
  var room = room_of([".#", "##"], [("@1", "c1"), ("&1", place)])
  room.members[1] = Member { player: :computer(each(Level.all)), name: "hal", pod: :second }
  expect heard_by(ann, room.end_turn(ann)) == "ann ends the turn.\n"
  expect heard_by(ann, room.play_computers()).starts_with("{news}Night falls.\n\nDay 2 ")
}
