import ./pictures { cell, sea_of, whale }

// What a player does on the first day, before everyone who's left waits out the race.
type Fate = waits | scores | leaves | scores_and_leaves

test "the result agrees with what happened, whoever scores and whoever leaves" {
  players: Players = Map.of_pairs([(Pod.first, "ann"), (Pod.second, "bob"), (Pod.third, "cy")])
  fates = Map.of(players.keys(), pod => (pod, each(Fate.all)))
  var game = Race(sea_of([], [("@1", "a20"), ("&1", "b20"), ("%1", "c20")]))
  for pod, fate in fates {
    if fate is :scores | :scores_and_leaves { _ = game.swim(whale("{pod.symbol}1"), cell("b23")) }
    _ = if fate is :leaves | :scores_and_leaves { game.withdraw(pod) } else { game.end_turn(pod) }
  }

  while game.turn is some(pod) { _ = game.end_turn(pod) }

  said = prompt(game, players, none)
  expect said.contains("Nobody reached") == fates.all((_, fate) => fate is :waits | :leaves)
  expect said.contains(" wins.") == (fates.count((_, fate) => fate is :scores) == 1)
  expect said.contains("share the win") == (fates.count((_, fate) => fate is :scores) > 1)
  for pod, fate in fates { expect said.contains(players[pod]) == (fate is :scores) }
}
