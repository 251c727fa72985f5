import ./drawing
import ./generate
import ./pictures { sea_of }

// Plays the turn that has come, and returns its moves in the form "shove D west, &1 b11".
fn play(edit game: Race, level: Level = :easy) -> Text {
  pod = game.turn else panic("the race is over")
  moves = make_moves(edit game, pod, level).filter_map(event => match event {
    :shoved(_, direction, moved) => some("shove {drawing.floe_name(moved[0])} {direction.name}")
    :swam(whale, _, to) => some("{whale.name()} {to.name()}")
    else => none
  })

  _ = game.end_turn(pod)
  moves.join(", ")
}

fn first_turn(picture: [Str], whales: [(Str, Str)], level: Level = :easy) -> Text {
  var game = Race(sea_of(picture, whales))
  play(edit game, level)
}

test "easy crosses sea 1 in eight days, against a pod that stays where it is" {
  var game = Race(generate.new_sea(1, 2)), days = List<Text>()
  while not game.is_over() {
    _ = game.end_turn(:first)
    days.push(play(edit game))
  }

  expect days == [
    "&1 a4, &2 c2, &3 i6",
    "&1 a8, &2 a4, &3 i10",
    "shove D west, &1 b11, &2 a8, &3 i11",
    "&1 a13, &2 b11, &3 i15",
    "shove B east, &1 c15, &2 b14, &3 i16",
    "shove B north, &1 c19, &2 c17, &3 h19",
    "shove A north, &1 c22, &2 c20, &3 h23",
    "&1 a24, &2 c24",
  ]
  expect game.score(:second) == 40
}

test "easy doesn't shove for a covered whale that can still get east" {
  var game = Race(generate.new_sea(1, 2))
  _ = game.shove(:first, 'M' - 'A', :west)
  _ = game.end_turn(:first)
  expect play(edit game) == "&1 b3, &2 e4, &3 i6"
}

test "easy shoves only for its first stuck whale, which stays if no shove frees it" {
  picture: List<Str> = [".#....", "######", ".AAAA.#", "######"]
  expect first_turn(picture, [("@1", "c1"), ("@2", "a1")]) == "shove A east, @1 c2"
  expect first_turn(picture, [("@2", "c1"), ("@1", "a1")]) == ""
}

test "easy's stuck whale comes up at its best place if it's under the ice" {
  var game = Race(sea_of([".A#", "..#", "###"], [("@1", "e1"), ("&1", "b2")]))
  _ = game.shove(:first, 0, :south)
  _ = game.end_turn(:first)
  expect play(edit game) == "&1 a2"
}

test "hard opens its own way before it's stuck" {
  picture: List<Str> = [".....AAAA..#", "############"]
  expect first_turn(picture, [("@1", "a1")]) == "@1 a5"
  expect first_turn(picture, [("@1", "a1")], :hard).starts_with("shove A ")
}

test "hard closes a rival's way when its own is clear, and doesn't shove for nothing" {
  picture: List<Str> = [".AAA.#", "######"]
  expect first_turn(picture, [("@1", "e1"), ("&1", "a1")], :hard) == "shove A east, @1 e5"
  expect first_turn(picture, [("@1", "e1"), ("&1", "g1")], :hard) == "@1 e5"
}

test "hard swims around a dead end that easy swims into" {
  picture: List<Str> = [".....#", ".#####", "", ""]
  expect first_turn(picture, [("@1", "a1")]) == "@1 a5"
  expect first_turn(picture, [("@1", "a1")], :hard) == "@1 c3"
}
