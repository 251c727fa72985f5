// How a computer plays. It only chooses its moves, and the race checks them as it does a person's.
import ./command { Level, Shove }
import ./grid { Cell, Direction }
import ./outlook { Outlook }
import ./race { Event, Race }
import ./sea { Pod, Sea, Whale }

// A hard computer counts its own outlook this many times as much as its rivals'. With equal
// weights, it spends too many shoves on hindering, and fails to beat an easy one twice as often.
const own_weight = 3

// Makes the shove and the swims of the pod whose turn it is, and leaves the turn to be ended. It
// has no clock and no random numbers, so the same position always gets the same moves.
pub fn make_moves(edit game: Race, pod: Pod, level: Level) -> List<Event> uses nothing {
  proved require game.turn == pod and game.may_shove
  claim never panics  // So none of its moves is ever refused.
  claim game.turn == pod and game.day == old game.day and game.pods == old game.pods
  claim every whale: Whale { whale.pod == pod or game.is_unmoved(old game, whale) }

  var events = List<Event>()
  whales = game.swimmers(pod).sorted_by(whale => match level {
    :easy => (0, whale.number)
    :hard => (-game.sea.whales[whale].column, whale.number)  // The leader frees its place first.
  })

  chosen = match level {
    :easy => easy_shove(game.sea, whales)
    :hard => hard_shove(game.sea, pod)
  }

  if chosen is some(shove) {
    events.push(game.shove(pod, shove.floe, shove.direction) catch _ {
      panic("a shove was refused")
    })
  }

  for at, whale in whales {
    invariant every later in whales[at..] {
      game.sea.whales.has(later) and not game.swum.has(later)
    }

    place = match level {
      :easy => easy_swim(game.sea, whale)
      :hard => hard_swim(game.sea, whale)
    }

    to = place else continue
    events.append(game.swim(whale, to) catch _ { panic("a swim was refused") })
  }

  events
}

// The allowed shove that adds most to `worth`, if any adds to it. A tie goes to the first floe, and
// then to north, east, south and west.
inline fn best_shove(now: Sea, worth: fn(Sea) -> Int) -> Shove? {
  var best: Shove? = none, most = worth(now)
  for floe in 0..now.ice.pack.floes.size {
    for direction in Direction.all {
      var imagined = copy now
      _ = imagined.shove(floe, direction) catch _ { continue }
      gained = worth(imagined)
      if gained > most {
        best = Shove { floe, direction }
        most = gained
      }
    }
  }

  best
}

// `whales` is in order of number.
fn easy_shove(now: Sea, whales: [Whale]) -> Shove? {
  proved require every whale in whales { now.whales.has(whale) }
  claim never panics
  claim if result is some(shove) { now.may_shove(shove.floe, shove.direction) }

  stuck = try whales.first_where(whale => is_stuck(now, whale))
  best_shove(now, after => headway(after, stuck))
}

fn easy_swim(now: Sea, whale: Whale) -> Cell? {
  proved require now.whales.has(whale)
  claim never panics

  // A whale stays only if it's in open water, and can't get any farther east.
  claim (result is none)
    == (now.ice.is_open(now.whales[whale]) and every cell: Cell {
      if now.may_swim(whale, cell) { cell.column <= now.whales[whale].column }
    })

  claim if result is some(to) {
    now.may_swim(whale, to) and every other: Cell {
      if now.may_swim(whale, other) {
        other.column < to.column or (other.column == to.column and other.row >= to.row)
      }
    }
  }

  if is_stuck(now, whale) and not now.is_under_ice(whale) { none } else { best_place(now, whale) }
}

fn best_place(now: Sea, whale: Whale) -> Cell? {
  now.breathing_places(whale).min_by(cell => (-cell.column, cell.row))
}

// How many columns east a whale can swim.
fn headway(now: Sea, whale: Whale) -> Int {
  place = best_place(now, whale) else return 0
  max(place.column - now.whales[whale].column, 0)
}

fn is_stuck(now: Sea, whale: Whale) -> Bool { headway(now, whale) == 0 }

fn hard_shove(now: Sea, pod: Pod) -> Shove? {
  claim never panics
  claim if result is some(shove) { now.may_shove(shove.floe, shove.direction) }

  best_shove(now, after => lead(after, pod))
}

// A pod's own outlook, less that of its average rival, on a scale that needs no fractions.
fn lead(now: Sea, pod: Pod) -> Int {
  ahead = Outlook(now.ice)
  rivals = Pod.all.count(other => other != pod and now.whales.any((whale, _) => whale.pod == other))
  var own = 0, others = 0
  for whale, cell in now.whales {
    if whale.pod == pod { own += ahead.worth(cell) } else { others += ahead.worth(cell) }
  }

  own_weight * own * max(rivals, 1) - others
}

// A whale in open water stays there, unless it can swim to somewhere better.
fn hard_swim(now: Sea, whale: Whale) -> Cell? {
  proved require now.whales.has(whale)
  claim never panics
  claim if result is some(to) { now.may_swim(whale, to) }

  ahead = Outlook(now.ice)
  from = now.whales[whale]
  place = try now.breathing_places(whale).max_by(cell => merit(ahead, cell))
  if now.is_under_ice(whale) or merit(ahead, place) > merit(ahead, from) { place } else { none }
}

fn merit(ahead: Outlook, cell: Cell) -> (Bool, Int, Int, Int) {
  (cell.is_in_bay(), ahead.worth(cell), cell.column, -cell.row)
}
