// Puts a race into words.
import ./drawing
import ./grid { Cell }
import ./race { Event, Race }
import ./sea { Pod, Whale }

// The name of each pod's player.
pub type Players = Map<Pod, Text>

// The map and the scores, with the breathing places that `shown` can reach.
pub fn view(game: Race, players: Players, shown: Pod?) -> Text {
  swimmers = if shown is some(pod) and not game.is_over() { game.swimmers(pod) } else { [] }
  marked = Set.of(swimmers.flat_map(whale => game.sea.breathing_places(whale)))
  "\nDay {game.day} of {race.last_day}. A whale that reaches the bay today scores {race.points_on(game.day)}.\n"
    + drawing.draw(game.sea, marked, shown)
    + drawing.legend
    + game.pods.map(pod => pod_line(game, players, pod)).join("")
    + reach_lines(game, swimmers)
}

pub fn reach_lines(game: Race, whales: [Whale]) -> Text {
  whales.map(whale => reach_line(game, whale)).join("")
}

fn pod_line(game: Race, players: Players, pod: Pod) -> Text {
  whales = game.sea.whales_of(pod).map(whale => "{whale.name()} {game.sea.whales[whale].name()}")
  places = if whales.is_empty() { "all in the bay" } else { whales.join(", ") }
  "{players[pod]} has {game.score(pod)} points: {places}.\n"
}

fn reach_line(game: Race, whale: Whale) -> Text {
  places = game.sea.breathing_places(whale).sorted_by(cell => (-cell.column, cell.row))
  state = if game.sea.is_under_ice(whale) { ", under the ice," } else { "" }
  "{whale.name()}{state} can reach {if places.is_empty() { "nothing" } else { names_of(places) }}\n"
}

fn names_of(cells: [Cell]) -> Text { cells.map(cell => cell.name()).join(" ") }

// The last line of a view, which says who should act.
pub fn prompt(game: Race, players: Players, reader: Pod?) -> Text {
  turn =
    game.turn else return "The race is over. {outcome(game, players)} Type start for another.\n"
  if reader != turn { return "Waiting for {players[turn]}.\n" }
  if game.may_shove {
    shove_lines(game) + "Your turn: shove, swim or end.\n"
  } else {
    "Your turn: swim or end.\n"
  }
}

// Lists the shoves that are allowed, as in A:ne for floe A to the north or the east.
fn shove_lines(game: Race) -> Text {
  var choices = List<Text>()
  for floe in 0..game.sea.ice.pack.floes.size {
    ways = game.ways_to_shove(floe).map(direction => direction.name[..1]).join("")
    if ways != "" { choices.push("{drawing.floe_name(floe)}:{ways}") }
  }

  if choices.is_empty() { return "No floe can be shoved.\n" }
  choices.chunks(10).map(some_choices => "Shoves: {some_choices.join(" ")}\n").join("")
}

fn outcome(game: Race, players: Players) -> Text {
  match game.leaders().map(pod => players[pod]) {
    [] if Pod.all.any(pod => game.score(pod) > 0) => "Everyone who scored has left."
    [] => "Nobody reached the bay."
    [winner] => "{winner} wins."
    else => "{game.leaders().map(pod => players[pod]).join(" and ")} share the win."
  }
}

pub fn news(event: Event, players: Players) -> Text {
  match event {
    :shoved(pod, direction, moved) => {
      floes = moved.map(id => "{drawing.floe_name(id)}")
      pushed = if floes.size > 1 { ", which pushes {floes[1..].join(" ")}" } else { "" }
      "{players[pod]} shoves {floes[0]} {direction.name}{pushed}.\n"
    }
    :swam(whale, from, to) => "{whale.name()} swims from {from.name()} to {to.name()}.\n"
    :ran_out_of_breath(whale) => "{whale.name()} has to come up for air.\n"
    :arrived(whale, points) =>
      "{whale.name()} is in the bay! {players[whale.pod]} scores {points}.\n"
    :night_fell(0) => "Night falls.\n"
    :night_fell(frozen_cells) =>
      "Night falls, and ice closes {frozen_cells.with_noun("cell", "cells")}.\n"
    :turn_ended => ""
  }
}
