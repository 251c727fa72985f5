import ./pictures { cell, sea_of, whale }

fn race_of(picture: [Str], whales: [(Str, Str)]) -> Race { Race(sea_of(picture, whales)) }

fn three_pods() -> Race {
  race_of(["..AA"], [("@1", "c1"), ("@2", "d1"), ("&1", "e1"), ("%1", "f1")])
}

test "a turn is one shove, and then one swim for each whale" {
  var race = three_pods()
  expect race.shove(:second, 0, :east) fails :not_your_turn
  expect race.swim(whale("&1"), cell("e2")) fails :not_your_turn
  expect race.end_turn(:second) fails :not_your_turn

  expect race.shove(:first, 0, :north) fails :blocked_by_land
  expect race.shove(:first, 0, :east) == :shoved(:first, :east, [0])
  expect race.shove(:first, 0, :east) fails :too_late_to_shove
  _ = race.swim(whale("@1"), cell("c2"))
  expect race.swim(whale("@1"), cell("c3")) fails :has_swum
  expect race.swimmers(:first) == [whale("@2")]

  expect race.end_turn(:first) == [:turn_ended]
  _ = race.swim(whale("&1"), cell("e2"))
  expect race.shove(:second, 0, :east) fails :too_late_to_shove
}

test "night falls after each pod's turn, and the twentieth ends the race with no winner" {
  var race = three_pods()
  for day in 1..=20 {
    for pod in [Pod.first, :second, :third] {
      expect race.day == day
      events = race.end_turn(pod)
      expect events.has(:night_fell(0)) == (pod == :third and day < 20)
    }
  }

  expect race.is_over() and race.leaders().is_empty()
  expect race.end_turn(each(Pod.all)) fails :not_your_turn
}

test "a whale that's left under the ice comes up at the nearest place, and west in a tie" {
  var race = race_of(["...A.", "#####"], [("@1", "c1"), ("&1", "a3")])
  _ = race.shove(:first, 0, :west)
  expect race.end_turn(:first) == [:turn_ended]
  expect race.end_turn(:second)[..2]
    == [:ran_out_of_breath(whale("&1")), :swam(whale("&1"), cell("a3"), cell("a2"))]
}

test "every covered whale of the pod comes up, and a rival's waits for its own turn" {
  var race = race_of(
    [
      "...A",
      "...A",
      "...A",
      "...A",
    ],
    [("@1", "a3"), ("@2", "b3"), ("@3", "c3"), ("&1", "d3")],
  )
  _ = race.shove(:first, 0, :west)
  _ = race.end_turn(:first)
  expect race.sea.whales.values() == ["a2", "b2", "c2", "d3"].map(cell)
  _ = race.end_turn(:second)
  expect race.sea.whales[whale("&1")] == cell("d2")
}

test "a whale comes up at the nearest place, then the westernmost, then the northernmost" {
  (picture, expected) = each(
    (["....", "#.AA", "#..."], "a2"),
    (["##..", "#.AA", "#..."], "c2"),
    (["..A.", "#.A.", "##.."], "b3"),
    (["....", "..A.", "...."], "b1"),
  )
  var race = race_of(picture, [("@1", "b2")])
  _ = race.shove(:first, 0, :west)
  _ = race.end_turn(:first)
  expect race.sea.whales[whale("@1")] == cell(expected)
}

test "a whale that comes up by itself in the bay scores for the day that's ending" {
  var race = race_of(["....................#.A", "....................###"], [("@1", "a22")])
  _ = race.end_turn(:first)
  _ = race.shove(:first, 0, :west)
  expect race.end_turn(:first) == [
    :ran_out_of_breath(whale("@1")),
    :swam(whale("@1"), cell("a22"), cell("a23")),
    :arrived(whale("@1"), 19),
    :turn_ended,
  ]
  expect race.is_over() and race.score(:first) == 19
}

test "an earlier arrival scores more, and the race ends with the day that a pod gets home" {
  var race = race_of([], [("@1", "a20"), ("@2", "b20"), ("&1", "c20"), ("&2", "d1")])
  expect race.swim(whale("@1"), cell("a23")).has(:arrived(whale("@1"), 20))
  expect race.swim(whale("@1"), cell("a24")) fails :no_such_whale
  _ = race.end_turn(:first)
  _ = race.end_turn(:second)
  _ = race.swim(whale("@2"), cell("a23"))
  _ = race.end_turn(:first)
  _ = race.swim(whale("&1"), cell("c24"))
  _ = race.end_turn(:second)
  expect race.is_over() and race.leaders() == [:first]
  expect (race.score(:first), race.score(:second)) == (39, 19)
}

test "pods that arrive on the same day tie, whoever moved first" {
  var race = race_of([], [("@1", "a20"), ("&1", "c20")])
  for name in ["@1", "&1"] {
    _ = race.swim(whale(name), cell("b23"))
    _ = race.end_turn(whale(name).pod)
  }

  expect race.is_over() and race.leaders() == [:first, :second]
}

test "the race goes on without a pod that withdraws, until none is left" {
  var race = three_pods()
  expect race.withdraw(:second) == []
  expect race.withdraw(:first) == [:turn_ended]
  expect race.turn == :third and race.sea.whales.keys() == [whale("%1")]
  _ = race.end_turn(:third)
  expect race.turn == :third and race.day == 2
  _ = race.withdraw(:third)
  expect race.is_over()
}

test "a pod that scores and then withdraws doesn't deny the others their win" {
  var race = race_of([], [("@1", "a20"), ("@2", "b1"), ("&1", "c20")])
  _ = race.swim(whale("@1"), cell("a23"))
  _ = race.end_turn(:first)
  _ = race.end_turn(:second)
  _ = race.withdraw(:first)
  expect race.leaders().is_empty()

  _ = race.swim(whale("&1"), cell("c23"))
  _ = race.end_turn(:second)
  expect race.is_over() and race.leaders() == [:second]
}
