// Turns, days and scores. Each pod has one turn a day, and the frost comes at night.
import ./grid { Cell, Direction }
import ./ice { Ice }
import ./pack { FloeId }
import ./refusal { Refusal }
import ./sea { Pod, Sea, Whale }

pub const last_day = 20

pub type Day = Int where 1 <= it <= last_day

pub type Event =
  | shoved(pod: Pod, direction: Direction, moved: List<FloeId>)
  | swam(whale: Whale, from: Cell, to: Cell)
  | ran_out_of_breath(whale: Whale)
  | arrived(whale: Whale, points: Int)
  | night_fell(frozen_cells: Size)
  | turn_ended

pub type Race {
  pub readonly sea: Sea,
  pub readonly pods: List<Pod>,
  pub readonly day: Day = 1,
  pub readonly turn: Pod?,  // This is none once the race is over.
  pub readonly may_shove: Bool = true,
  pub readonly swum: Set<Whale> = Set(),  // The whales that have swum in this turn.
  arrivals: Map<Whale, Day> = Map(),
}
  // A whale that has scored is no longer at sea, so it can't score again.
  claim every whale, _ in @arrivals { not @sea.whales.has(whale) }

  // The pods that are racing are listed once each, in the order of their turns.
  claim every at, pod in @pods {
    every earlier in 0..at { Int(@pods[earlier]) < Int(pod) }
  }
  claim every whale, _ in @sea.whales { @pods.has(whale.pod) }

  // The race never waits for a pod that has left.
  claim if @turn is some(pod) { @pods.has(pod) }

  // No shove follows a swim, so a whale that has had its swim is never left under the ice.
  claim if @may_shove { @swum.is_empty() }
  claim every whale, cell in @sea.whales {
    if @swum.has(whale) { @sea.ice.is_open(cell) }
  }

pub fn Race.new(take start: Sea) -> Race {
  claim every pod: Pod {
    result.pods.has(pod) == any whale, _ in start.whales { whale.pod == pod }
  }

  claim result.day == 1 and result.turn == result.pods.first() and result.is_turn_fresh()
  claim identical(result.sea, start) and result.arrivals.is_empty()

  pods = Pod.all.filter(pod => not start.whales_of(pod).is_empty())
  Race { sea: start, turn: pods.first(), pods }
}

pub fn Race.is_over(self) -> Bool { @turn is none }

// Whether all of a racing pod's whales are in the bay.
pub fn Race.is_home(self, pod: Pod) -> Bool {
  claim result == every whale, _ in @sea.whales { whale.pod != pod }

  @sea.whales_of(pod).is_empty()
}

pub spec fn Race.is_turn_fresh(self) -> Bool { @may_shove and @swum.is_empty() }

// Whether the pod whose turn it is has shoved or swum in it. A swim gives up the turn's shove, so
// either one leaves the pod unable to shove.
pub fn Race.has_moved(self) -> Bool {
  claim result == not @is_turn_fresh()

  not @may_shove
}

// Whether the turn is the one that follows `pod`'s on `day`. That's the next pod's if there is one,
// or else the first pod's on the next day, unless the race is over.
pub spec fn Race.is_turn_after(self, pod: Pod, day: Day) -> Bool {
  if any later in @pods { Int(later) > Int(pod) } {
    @day == day
      and @turn is some(next)
      and Int(next) > Int(pod)
      and every other in @pods { not (Int(pod) < Int(other) < Int(next)) }
  } else if day == 20 or @pods.is_empty() or @has_pod_at_home() {
    @day == day and @turn is none
  } else {
    @day == day + 1 and @turn is some(next) and every other in @pods { Int(next) <= Int(other) }
  }
}

spec fn Race.has_pod_at_home(self) -> Bool {
  any pod in @pods {
    every whale, _ in @sea.whales { whale.pod != pod }
  }
}

// Whether the ice is the same, but for one night's frost if a new day has begun.
spec fn Race.has_frost_since(self, before: Race) -> Bool {
  if @day == before.day {
    identical(@sea.ice, before.sea.ice)
  } else {
    @sea.is_after_night(before.sea.ice) and identical(@sea.ice.pack, before.sea.ice.pack)
  }
}

// What a whale scores for arriving on a day.
pub fn points_on(day: Day) -> Int {
  claim result == 20 - (day - 1)

  last_day + 1 - day
}

spec fn Race.points_for(self, whale: Whale) -> Int {
  if @arrivals.get(whale) is some(day) { points_on(day) } else { 0 }
}

pub fn Race.score(self, pod: Pod) -> Int {
  // Each of the pod's whales counts once, and no rival's does.
  claim result
    == @points_for(Whale { pod, number: 1 })
      + @points_for(Whale { pod, number: 2 })
      + @points_for(Whale { pod, number: 3 })

  var total = 0
  for number in 1..=sea.pod_size {
    if @arrivals.get(Whale { pod, number }) is some(day) { total += points_on(day) }
  }

  total
}

// The pods with the best score, unless nobody has scored.
pub fn Race.leaders(self) -> List<Pod> {
  claim every pod: Pod {
    result.has(pod)
      == (@pods.has(pod)
        and @score(pod) > 0
        and every rival in @pods { @score(rival) <= @score(pod) })
  }

  // If a pod that's still racing has a whale in the bay, somebody wins, whoever has left.
  claim every whale, _ in @arrivals {
    if @pods.has(whale.pod) { not result.is_empty() }
  }

  @pods.filter(pod => @score(pod) > 0 and @pods.all(rival => @score(rival) <= @score(pod)))
}

// The pod's whales that haven't had their swim in this turn.
pub fn Race.swimmers(self, pod: Pod) -> List<Whale> {
  claim every whale: Whale {
    result.has(whale) == (whale.pod == pod and @sea.whales.has(whale) and not @swum.has(whale))
  }

  claim every at, whale in result {
    every earlier in 0..at { result[earlier] != whale }
  }

  @sea.whales_of(pod).filter(whale => not @swum.has(whale))
}

// The ways in which a floe could be shoved now.
pub fn Race.ways_to_shove(self, floe: FloeId) -> List<Direction> {
  claim every direction: Direction { result.has(direction) == @sea.may_shove(floe, direction) }

  Direction.all.filter(direction => {
    var imagined = copy @sea
    _ = imagined.shove(floe, direction) catch _ { return false }
    true
  })
}

// Whether the floe's chain has moved, the turn's shove is used up, and all else is the same.
pub spec fn Race.is_after_shove(self, before: Race, nudged: FloeId, direction: Direction) -> Bool {
  (any moved: List<FloeId> {
    @sea.ice.pack.is_after_shove(before.sea.ice.pack, moved, nudged, direction)
  })
    and @sea.ice.is_crushed_from(before.sea.ice)
    and (every whale: Whale { @is_unmoved(before, whale) })
    and @turn == before.turn
    and @day == before.day
    and not @may_shove
    and @swum.is_empty()
}

pub fn Race.shove(edit self, pod: Pod, nudged: FloeId, direction: Direction) -> Event
    fails Refusal {
  claim never panics
  claim succeeds
    == (old @turn == pod and old @may_shove and (old @sea).may_shove(nudged, direction))
  claim if succeeds {
    result is :shoved(_, _, moved)
      and @sea.ice.pack.is_after_shove(old @sea.ice.pack, moved, nudged, direction)
      and @sea.ice.is_crushed_from(old @sea.ice)
  }

  claim if succeeds { not @may_shove }
  claim if fails { identical(self, old self) }
  claim identical(@sea.whales, old @sea.whales) and identical(@arrivals, old @arrivals)
  claim identical(@swum, old @swum) and @turn == old @turn
  claim @day == old @day and @pods == old @pods

  if @turn != pod { fail Refusal.not_your_turn }
  if not @may_shove { fail Refusal.too_late_to_shove }
  moved = @sea.shove(nudged, direction)
  @may_shove = false
  :shoved(pod, direction, moved)
}

// Whether a whale is at `to`, or if that's in the bay, has left the sea and scored on `day`.
spec fn Race.has_surfaced(self, whale: Whale, to: Cell, day: Day) -> Bool {
  if to.is_in_bay() {
    not @sea.whales.has(whale) and @arrivals.get(whale) == day
  } else {
    @sea.whales.get(whale) == to and not @arrivals.has(whale)
  }
}

pub spec fn Race.is_unmoved(self, before: Race, whale: Whale) -> Bool {
  @sea.whales.get(whale) == before.sea.whales.get(whale)
    and @arrivals.get(whale) == before.arrivals.get(whale)
}

// Whether just this whale has moved, and the turn has passed on only if it was the last to swim.
pub spec fn Race.is_after_swim(self, before: Race, whale: Whale, to: Cell) -> Bool {
  @has_surfaced(whale, to, before.day)
    and (every other: Whale { other == whale or @is_unmoved(before, other) })
    and @has_frost_since(before)
    and if any other, _ in before.sea.whales {
      other.pod == whale.pod and other != whale and not before.swum.has(other)
    } {
      @turn == before.turn and @day == before.day and not @may_shove and every other: Whale {
        @swum.has(other) == (other == whale or before.swum.has(other))
      }
    } else {
      @is_turn_after(whale.pod, before.day) and @is_turn_fresh()
    }
}

pub fn Race.swim(edit self, whale: Whale, to: Cell) -> List<Event> fails Refusal {
  claim never panics
  claim succeeds
    == (old @turn == whale.pod and not (old @swum).has(whale) and (old @sea).may_swim(whale, to))
  claim if succeeds { @swum.has(whale) and not @may_shove }
  claim if fails { identical(self, old self) }
  claim identical(@sea.ice, old @sea.ice) and @turn == old @turn
  claim @day == old @day and @pods == old @pods

  claim if succeeds { @has_surfaced(whale, to, @day) }
  claim every other: Whale {
    other == whale or (@is_unmoved(old self, other) and @swum.has(other) == (old @swum).has(other))
  }

  if @turn != whale.pod { fail Refusal.not_your_turn }
  from = @sea.whales.get(whale) else fail Refusal.no_such_whale
  if @swum.has(whale) { fail Refusal.has_swum }
  @sea.swim(whale, to)
  @swum.add(whale)
  @may_shove = false
  if not to.is_in_bay() { return [:swam(whale, from, to)] }

  @arrivals[whale] = @day
  [:swam(whale, from, to), :arrived(whale, points_on(@day))]
}

// Whether a whale that was under the ice has come up at the nearest air, and any other has stayed.
spec fn Race.has_come_up(self, before: Race, whale: Whale) -> Bool {
  if before.sea.whales.get(whale) is some(from) and not before.sea.ice.is_open(from) {
    any to: Cell {
      is_nearest_air(before.sea.ice, from, to) and @has_surfaced(whale, to, before.day)
    }
  } else {
    @is_unmoved(before, whale)
  }
}

// Whether the pod that had the turn has come up for air, and the next turn has begun.
pub spec fn Race.is_after_turn(self, before: Race) -> Bool {
  pod = before.turn else return false
  @is_turn_after(pod, before.day)
    and @is_turn_fresh()
    and @has_frost_since(before)
    and every whale: Whale {
      if whale.pod == pod { @has_come_up(before, whale) } else { @is_unmoved(before, whale) }
    }
}

// A whale can't wait under the ice, so any that's still there comes up by itself.
pub fn Race.end_turn(edit self, pod: Pod) -> List<Event> fails Refusal {
  claim never panics
  claim succeeds == (old @turn == pod)
  claim if succeeds { @is_turn_after(pod, old @day) and @is_turn_fresh() }
  claim @has_frost_since(old self) and @pods == old @pods
  claim if fails { identical(self, old self) }
  claim if succeeds {
    every whale: Whale {
      if whale.pod == pod { @has_come_up(old self, whale) } else { @is_unmoved(old self, whale) }
    }
  }

  // No whale is under the ice when its turn is over, or has gone more than two cells to get out.
  // This states the harm without has_come_up, so that a slip in that would be caught.
  claim if succeeds {
    every whale, cell in @sea.whales {
      whale.pod != pod
        or (@sea.ice.is_open(cell)
          and (old @sea.whales).get(whale) is some(from)
          and from.distance_to(cell) <= 2)
    }
  }

  if @turn != pod { fail Refusal.not_your_turn }
  var events = List<Event>()
  waiting = @swimmers(pod)
  for at, whale in waiting {
    invariant identical(@sea.ice, old @sea.ice) and @day == old @day
    invariant every other: Whale {
      if waiting[..at].has(other) {
        @has_come_up(old self, other)
      } else {
        @is_unmoved(old self, other) and @swum.has(other) == (old @swum).has(other)
      }
    }

    if @sea.is_under_ice(whale) {
      events.push(:ran_out_of_breath(whale))
      events.append(@swim(whale, @nearest_air(whale)) catch _ { panic("a whale couldn't come up") })
    }
  }

  events + @pass_turn(pod)
}

// Whether `to` is the open water within a held breath of `from` that's nearest, then westernmost,
// then northernmost.
spec fn is_nearest_air(surface: Ice, from: Cell, to: Cell) -> Bool {
  is_air(surface, from, to) and every other: Cell {
    if is_air(surface, from, other) {
      if from.distance_to(to) != from.distance_to(other) {
        from.distance_to(to) < from.distance_to(other)
      } else if to.column != other.column {
        to.column < other.column
      } else {
        to.row <= other.row
      }
    }
  }
}

spec fn is_air(surface: Ice, from: Cell, to: Cell) -> Bool {
  surface.is_open(to) and surface.pack.chart.has_route(from, to, sea.held_breath)
}

// Of two places that are as near, this is the one farther from the bay.
fn Race.nearest_air(self, whale: Whale) -> Cell {
  proved require @sea.whales.get(whale) is some(from) and not @sea.ice.is_open(from)
  claim never panics
  claim is_nearest_air(@sea.ice, @sea.whales[whale], result)

  from = @sea.whales[whale]
  @sea.breathing_places(whale).min_by(cell => (from.distance_to(cell), cell.column, cell.row))
    else panic("a whale has no air")
}

// Whether the other pods are where they were, and the turn has passed on only if it was `pod`'s.
pub spec fn Race.is_after_forfeit(self, before: Race, pod: Pod) -> Bool {
  (every whale: Whale { whale.pod == pod or @is_unmoved(before, whale) })
    and @has_frost_since(before)
    and if before.turn == pod {
      @is_turn_after(pod, before.day) and @is_turn_fresh()
    } else {
      @turn == before.turn
        and @day == before.day
        and @may_shove == before.may_shove
        and identical(@swum, before.swum)
    }
}

// Takes a pod out of the race, whose score then doesn't count.
pub fn Race.withdraw(edit self, pod: Pod) -> List<Event> {
  claim never panics
  claim identical(@sea.ice.pack, old @sea.ice.pack) and identical(@arrivals, old @arrivals)
  claim every other: Pod {
    @pods.has(other) == (other != pod and (old @pods).has(other))
  }

  claim if old @turn == pod {
    @is_turn_after(pod, old @day) and @is_turn_fresh()
  } else {
    @day == old @day
  }

  claim @has_frost_since(old self)

  // A rival's leaving doesn't give the pod that's moving a second go.
  claim old @turn == pod
    or (@turn == old @turn and @may_shove == old @may_shove and identical(@swum, old @swum))
  claim every other: Whale {
    other.pod == pod or @sea.whales.get(other) == (old @sea.whales).get(other)
  }

  @sea.remove_pod(pod)
  @pods.retain(other => other != pod)
  if @turn != pod { return [] }

  @turn = none  // A pod that has left can't have the turn, even while it's being passed on.
  @pass_turn(pod)
}

// The race ends only with a day, so that every pod has as many turns.
fn Race.pass_turn(edit self, pod: Pod) -> List<Event> {
  claim identical(@sea.whales, old @sea.whales) and identical(@arrivals, old @arrivals)
  claim @is_turn_after(pod, old @day) and @is_turn_fresh() and @pods == old @pods
  claim @has_frost_since(old self)

  @may_shove = true
  @swum = Set()
  @turn = @pods.first_where(next => Int(next) > Int(pod))
  if @turn is not none or @is_final_day() { return [:turn_ended] }

  frozen_cells = @sea.freeze()
  @day += 1
  @turn = @pods.first()
  [:turn_ended, :night_fell(frozen_cells)]
}

fn Race.is_final_day(self) -> Bool {
  claim result == (@day == 20 or @pods.is_empty() or @has_pod_at_home())

  @day == last_day or @pods.is_empty() or @pods.any(pod => @is_home(pod))
}
