// How a computer plays. It only chooses its moves, and the race checks them as it does a person's.
import ./command { Level, Shove }
import ./grid { Cell, Direction }
import ./outlook { Outlook }
import ./race { Event, Race }
import ./sea { Pod, Sea, Whale }

// A hard computer counts its own outlook this many times as much as its rivals'. With equal
// weights, it spends too many shoves on hindering, and fails to beat an easy one twice as often.
const own_weight = 3

// Makes the shove and the swims of the pod whose turn it is, and leaves the turn to be ended. It
// has no clock and no random numbers, so the same position always gets the same moves.
pub fn make_moves(edit game: Race, pod: Pod, level: Level) -> List<Event> uses nothing {
  var events = List<Event>()
  whales = game.swimmers(pod).sorted_by(whale => match level {
    :easy => (0, whale.number)
    :hard => (-game.sea.whales[whale].column, whale.number)  // The leader frees its place first.
  })

  chosen = match level {
    :easy => easy_shove(game.sea, whales)
    :hard => best_shove(game.sea, after => lead(after, pod))
  }

  if chosen is some(shove) {
    events.push(game.shove(pod, shove.floe, shove.direction) catch _ {
      panic("a shove was refused")
    })
  }

  for whale in whales {
    place = match level {
      :easy => easy_swim(game.sea, whale)
      :hard => hard_swim(game.sea, whale)
    }

    to = place else continue
    events.append(game.swim(whale, to) catch _ { panic("a swim was refused") })
  }

  events
}

// The allowed shove that adds most to `worth`, if any adds to it. A tie goes to the first floe, and
// then to north, east, south and west.
fn best_shove(now: Sea, worth: fn(Sea) -> Int) -> Shove? {
  var best: Shove? = none, most = worth(now)
  for floe in 0..now.ice.pack.floes.size {
    for direction in Direction.all {
      var imagined = copy now
      _ = imagined.shove(floe, direction) catch _ { continue }
      gained = worth(imagined)
      if gained > most {
        best = Shove { floe, direction }
        most = gained
      }
    }
  }

  best
}

// `whales` is in order of number.
fn easy_shove(now: Sea, whales: [Whale]) -> Shove? {
  stuck = try whales.first_where(whale => is_stuck(now, whale))
  best_shove(now, after => headway(after, stuck))
}

fn easy_swim(now: Sea, whale: Whale) -> Cell? {
  if is_stuck(now, whale) and not now.is_under_ice(whale) { none } else { best_place(now, whale) }
}

fn best_place(now: Sea, whale: Whale) -> Cell? {
  now.breathing_places(whale).min_by(cell => (-cell.column, cell.row))
}

// How many columns east a whale can swim.
fn headway(now: Sea, whale: Whale) -> Int {
  place = best_place(now, whale) else return 0
  max(place.column - now.whales[whale].column, 0)
}

fn is_stuck(now: Sea, whale: Whale) -> Bool { headway(now, whale) == 0 }

// A pod's own outlook, less that of its average rival, on a scale that needs no fractions.
fn lead(now: Sea, pod: Pod) -> Int {
  ahead = Outlook(now.ice)
  rivals = Pod.all.count(other => other != pod and now.whales.any((whale, _) => whale.pod == other))
  var own = 0, others = 0
  for whale, cell in now.whales {
    if whale.pod == pod { own += ahead.worth(cell) } else { others += ahead.worth(cell) }
  }

  own_weight * own * max(rivals, 1) - others
}

// A whale in open water stays there, unless it can swim to somewhere better.
fn hard_swim(now: Sea, whale: Whale) -> Cell? {
  ahead = Outlook(now.ice)
  from = now.whales[whale]
  place = try now.breathing_places(whale).max_by(cell => merit(ahead, cell))
  if now.is_under_ice(whale) or merit(ahead, place) > merit(ahead, from) { place } else { none }
}

fn merit(ahead: Outlook, cell: Cell) -> (Bool, Int, Int, Int) {
  (cell.is_in_bay(), ahead.worth(cell), cell.column, -cell.row)
}
