// Turns, days and scores. Each pod has one turn a day, and the frost comes at night.
import ./grid { Cell, Direction }
import ./pack { FloeId }
import ./refusal { Refusal }
import ./sea { Pod, Sea, Whale }

pub const last_day = 20

pub type Day = Int where 1 <= it <= last_day

pub type Event =
  | shoved(pod: Pod, direction: Direction, moved: List<FloeId>)
  | swam(whale: Whale, from: Cell, to: Cell)
  | ran_out_of_breath(whale: Whale)
  | arrived(whale: Whale, points: Int)
  | night_fell(frozen_cells: Size)
  | turn_ended

pub type Race {
  pub readonly sea: Sea,
  pub readonly pods: List<Pod>,
  pub readonly day: Day = 1,
  pub readonly turn: Pod?,  // This is none once the race is over.
  pub readonly may_shove: Bool = true,
  swum: Set<Whale> = Set(),  // The whales that have swum in this turn.
  arrivals: Map<Whale, Day> = Map(),
}
  // A whale that has scored is no longer at sea, so it can't score again.
  claim every whale, _ in @arrivals { not @sea.whales.has(whale) }

pub fn Race.new(take start: Sea) -> Race {
  pods = Pod.all.filter(pod => not start.whales_of(pod).is_empty())
  Race { sea: start, turn: pods.first(), pods }
}

pub fn Race.is_over(self) -> Bool { @turn is none }

// What a whale scores for arriving on a day.
pub fn points_on(day: Day) -> Int { last_day + 1 - day }

pub fn Race.score(self, pod: Pod) -> Int {
  @arrivals.filter_map((whale, day) => if whale.pod == pod { points_on(day) } else { none }).sum()
}

// The pods with the best score, unless nobody has scored.
pub fn Race.leaders(self) -> List<Pod> {
  @pods.filter(pod => @score(pod) > 0 and @pods.all(rival => @score(rival) <= @score(pod)))
}

// The pod's whales that haven't had their swim in this turn.
pub fn Race.swimmers(self, pod: Pod) -> List<Whale> {
  @sea.whales_of(pod).filter(whale => not @swum.has(whale))
}

// The ways in which a floe could be shoved now.
pub fn Race.ways_to_shove(self, floe: FloeId) -> List<Direction> {
  claim every direction: Direction { result.has(direction) == @sea.may_shove(floe, direction) }

  Direction.all.filter(direction => {
    var imagined = copy @sea
    _ = imagined.shove(floe, direction) catch _ { return false }
    true
  })
}

pub fn Race.shove(edit self, pod: Pod, nudged: FloeId, direction: Direction) -> Event
    fails Refusal {
  claim succeeds
    == (old @turn == pod and old @may_shove and (old @sea).may_shove(nudged, direction))
  claim if succeeds {
    result is :shoved(_, _, moved)
      and @sea.ice.pack.is_after_shove(old @sea.ice.pack, moved, nudged, direction)
  }

  claim if succeeds { old @turn == pod and old @may_shove and not @may_shove }
  claim if fails { identical(self, old self) }
  claim identical(@sea.whales, old @sea.whales) and identical(@arrivals, old @arrivals)
  claim identical(@swum, old @swum) and @turn == old @turn

  if @turn != pod { fail Refusal.not_your_turn }
  if not @may_shove { fail Refusal.too_late_to_shove }
  moved = @sea.shove(nudged, direction)
  @may_shove = false
  :shoved(pod, direction, moved)
}

pub fn Race.swim(edit self, whale: Whale, to: Cell) -> List<Event> fails Refusal {
  claim succeeds
    == (old @turn == whale.pod and not (old @swum).has(whale) and (old @sea).may_swim(whale, to))
  claim if succeeds { @swum.has(whale) and not @may_shove }
  claim if fails { identical(self, old self) }
  claim identical(@sea.ice, old @sea.ice) and @turn == old @turn

  // A whale scores exactly when it arrives in the bay.
  claim if succeeds {
    @arrivals.get(whale) == if to.is_in_bay() { some(@day) } else { none }
  }

  claim every other: Whale {
    other == whale
      or (@sea.whales.get(other) == (old @sea.whales).get(other)
        and @arrivals.get(other) == (old @arrivals).get(other)
        and @swum.has(other) == (old @swum).has(other))
  }

  if @turn != whale.pod { fail Refusal.not_your_turn }
  from = @sea.whales.get(whale) else fail Refusal.no_such_whale
  if @swum.has(whale) { fail Refusal.has_swum }
  @sea.swim(whale, to)
  @swum.add(whale)
  @may_shove = false
  if not to.is_in_bay() { return [:swam(whale, from, to)] }

  @arrivals[whale] = @day
  [:swam(whale, from, to), :arrived(whale, points_on(@day))]
}

// A whale can't wait under the ice, so any that's still there comes up by itself.
pub fn Race.end_turn(edit self, pod: Pod) -> List<Event> fails Refusal {
  claim succeeds == (old @turn == pod)
  claim every whale, day in old @arrivals { @arrivals.get(whale) == day }
  claim identical(@sea.ice.pack, old @sea.ice.pack)
  claim if fails { identical(self, old self) }
  claim every other: Whale {
    other.pod == pod or @sea.whales.get(other) == (old @sea.whales).get(other)
  }

  if @turn != pod { fail Refusal.not_your_turn }
  var events = List<Event>()
  for whale in @swimmers(pod) {
    if @sea.is_under_ice(whale) {
      events.push(:ran_out_of_breath(whale))
      events.append(@swim(whale, @nearest_air(whale)) catch _ { panic("a whale couldn't come up") })
    }
  }

  events + @pass_turn(pod)
}

// Of two places that are as near, this is the one farther from the bay.
fn Race.nearest_air(self, whale: Whale) -> Cell {
  from = @sea.whales[whale]
  @sea.breathing_places(whale).min_by(cell => (from.distance_to(cell), cell.column, cell.row))
    else panic("a whale has no air")
}

// Takes a pod out of the race, whose score then doesn't count.
pub fn Race.withdraw(edit self, pod: Pod) -> List<Event> {
  claim identical(@sea.ice.pack, old @sea.ice.pack) and identical(@arrivals, old @arrivals)

  // A rival's leaving doesn't give the pod that's moving a second go.
  claim old @turn == pod
    or (@turn == old @turn and @may_shove == old @may_shove and identical(@swum, old @swum))
  claim every other: Whale {
    other.pod == pod or @sea.whales.get(other) == (old @sea.whales).get(other)
  }

  @sea.remove_pod(pod)
  @pods.retain(other => other != pod)
  if @turn == pod { @pass_turn(pod) } else { [] }
}

// The race ends only with a day, so that every pod has as many turns.
fn Race.pass_turn(edit self, pod: Pod) -> List<Event> {
  claim identical(@sea.whales, old @sea.whales) and identical(@arrivals, old @arrivals)

  @may_shove = true
  @swum = Set()
  @turn = @pods.first_where(next => Int(next) > Int(pod))
  if @turn is not none or @is_final_day() { return [:turn_ended] }

  frozen_cells = @sea.freeze()
  @day += 1
  @turn = @pods.first()
  [:turn_ended, :night_fell(frozen_cells)]
}

fn Race.is_final_day(self) -> Bool {
  @day == last_day or @pods.is_empty() or @pods.any(pod => @sea.whales_of(pod).is_empty())
}
