// The whales under the ice, and the rules that keep them breathing.
import ./grid { Cell, Direction }
import ./ice { Ice }
import ./pack { FloeId }
import ./refusal { Refusal }

pub const pod_size = 3
pub const full_breath = 4  // How many cells a whale can swim from open water.
pub const held_breath = 2  // How many it can swim once a floe has been shoved over it.

pub table Pod | symbol: Str {
  first       | "@"
  second      | "&"
  third       | "%"
  fourth      | "$"
}

pub type WhaleNumber = Int where 1 <= it <= pod_size
pub data Whale { pod: Pod, number: WhaleNumber }

pub fn Whale.name(self) -> Text { "{@pod.symbol}{@number}" }

// Whether there's open water within a held breath of a cell.
pub spec fn has_air(surface: Ice, from: Cell) -> Bool {
  any air: Cell {
    surface.is_open(air) and surface.pack.chart.has_route(from, air, held_breath)
  }
}

fn can_reach_air(surface: Ice, from: Cell) -> Bool {
  claim result == has_air(surface, from)

  surface.pack.chart.reach(from, held_breath).any(cell => surface.is_open(cell))
}

// A whale leaves `whales` when it arrives in the bay.
pub type Sea { pub readonly ice: Ice, pub readonly whales: Map<Whale, Cell> = Map() }
  // Every whale has open water in reach.
  claim every _, cell in @whales { has_air(@ice, cell) }

pub fn Sea.new(take surface: Ice) -> Sea { Sea { ice: surface } }

pub fn Sea.add_whale(edit self, whale: Whale, cell: Cell) {
  require @ice.is_open(cell)

  @whales[whale] = cell
}

pub fn Sea.remove_pod(edit self, pod: Pod) { @whales.retain((whale, _) => whale.pod != pod) }

pub fn Sea.whales_of(self, pod: Pod) -> List<Whale> {
  claim every whale: Whale {
    result.has(whale) == (whale.pod == pod and @whales.has(whale))
  }

  @whales.keys().filter(whale => whale.pod == pod)
}

pub fn Sea.is_under_ice(self, whale: Whale) -> Bool { not @ice.is_open(@whales[whale]) }

pub fn Sea.breath(self, whale: Whale) -> Size {
  // These are README's numbers, since the other claims take theirs from the constants.
  claim result == if @ice.is_open(@whales[whale]) { 4 } else { 2 }

  if @is_under_ice(whale) { held_breath } else { full_breath }
}

fn shoved(take surface: Ice, nudged: FloeId, direction: Direction) -> (Ice, List<FloeId>) {
  moved = surface.shove(nudged, direction)
  (surface, moved)
}

// Whether the rules let a floe be shoved: land blocks none of its chain, and every whale keeps air.
pub spec fn Sea.may_shove(self, nudged: FloeId, direction: Direction) -> Bool {
  any moved: List<FloeId> {
    @ice.pack.is_chain(moved, nudged, direction) and @may_move(moved, direction)
  }
}

spec fn Sea.may_move(self, moved: [FloeId], direction: Direction) -> Bool {
  not @ice.pack.is_any_blocked(moved, direction)
    and every _, from in @whales { would_have_air(@ice, moved, direction, from) }
}

spec fn would_have_air(surface: Ice, moved: [FloeId], direction: Direction, from: Cell) -> Bool {
  any air: Cell {
    surface.pack.chart.has_route(from, air, held_breath)
      and not surface.pack.chart.land.has(air)
      and not surface.new_ice.has(air)
      and not surface.pack.would_cover(moved, direction, air)
  }
}

// `would_have_air` foresees what `has_air` says after the shove.
proof fn air_is_foreseen(
  before: Ice,
  after: Ice,
  moved: [FloeId],
  nudged: FloeId,
  direction: Direction,
) {
  require after.pack.is_after_shove(before.pack, moved, nudged, direction)
  require after.is_crushed_from(before)
  claim every from: Cell {
    would_have_air(before, moved, direction, from) == has_air(after, from)
  }

  prove every cell: Cell {
    before.pack.would_cover(moved, direction, cell)
      == any floe in after.pack.floes { floe.cells.has(cell) }
  }
}

// Returns the floes that moved, beginning with the nudged one.
pub fn Sea.shove(edit self, nudged: FloeId, direction: Direction) -> List<FloeId> fails Refusal {
  claim succeeds == (old self).may_shove(nudged, direction)
  claim if fails { identical(self, old self) }
  claim identical(@whales, old @whales)

  // A shove that land allows is refused only if it would leave a whale without air.
  claim if shoved(old @ice, nudged, direction) returns (after, _) {
    succeeds == (every _, cell in @whales { has_air(after, cell) })
      and (fails or identical(@ice, after))
  } else {
    fails
  }

  (after, moved) = shoved(@ice, nudged, direction)
  prove every chain: List<FloeId> {
    if @ice.pack.is_chain(chain, nudged, direction) {
      every from: Cell {
        would_have_air(@ice, chain, direction, from) == has_air(after, from)
      }
    }
  } by {
    // Any chain of this shove has the floes that moved, so it foresees the same air.
    @ice.pack.chain_is_unique(chain, moved, nudged, direction)
    air_is_foreseen(@ice, after, chain, nudged, direction)
  }

  if not @whales.all((_, cell) => can_reach_air(after, cell)) { fail Refusal.strands_a_whale }
  @ice = after
  moved
}

// A place holds one whale, but one that comes from under the ice is never kept out. Otherwise a
// rival could swim into its last open water.
fn Sea.has_space_for(self, whale: Whale, cell: Cell) -> Bool {
  @is_under_ice(whale) or not @whales.any((_, taken) => taken == cell)
}

fn Sea.reach(self, whale: Whale) -> Set<Cell> {
  @ice.pack.chart.reach(@whales[whale], @breath(whale))
}

// Whether the rules let a whale swim to a cell.
pub spec fn Sea.may_swim(self, whale: Whale, to: Cell) -> Bool {
  from = @whales.get(whale) else return false
  @ice.is_open(to)
    and if @ice.is_open(from) {
      @ice.pack.chart.has_route(from, to, full_breath) and every _, taken in @whales { taken != to }
    } else {
      @ice.pack.chart.has_route(from, to, held_breath)
    }
}

pub fn Sea.breathing_places(self, whale: Whale) -> List<Cell> {
  require @whales.has(whale)
  claim every cell: Cell { result.has(cell) == @may_swim(whale, cell) }

  // A whale under the ice can always come up.
  claim if @is_under_ice(whale) { not result.is_empty() }

  @reach(whale).keys().filter(cell => @ice.is_open(cell) and @has_space_for(whale, cell))
}

pub fn Sea.swim(edit self, whale: Whale, to: Cell) fails Refusal {
  claim succeeds == (old self).may_swim(whale, to)
  claim if fails { identical(self, old self) }
  claim if succeeds {
    @whales.get(whale) == if to.is_in_bay() { none } else { some(to) }
  }

  claim every other: Whale {
    other == whale or @whales.get(other) == (old @whales).get(other)
  }

  claim identical(@ice, old @ice)

  // However routes are worked out, no whale ends up more than a breath from where it was.
  claim if succeeds {
    (old @whales)[whale].distance_to(to) <= (old self).breath(whale)
  }

  from = @whales.get(whale) else fail Refusal.no_such_whale
  if not @ice.is_open(to) { fail Refusal.not_open_water }
  if not @reach(whale).has(to) { fail Refusal.too_far }
  if not @has_space_for(whale, to) { fail Refusal.place_taken }
  proof @ice.pack.chart.route_has_no_shortcut(from, to, @breath(whale))

  if to.is_in_bay() { @whales.retain((other, _) => other != whale) } else { @whales[whale] = to }
}

// A crack is in use if a whale is in it, or if a whale under the ice could come up in it.
spec fn Sea.is_using(self, surface: Ice, cell: Cell) -> Bool {
  any _, from in @whales { is_used_from(surface, from, cell) }
}

spec fn is_used_from(surface: Ice, from: Cell, cell: Cell) -> Bool {
  from == cell
    or (not surface.is_open(from) and surface.pack.chart.has_route(from, cell, held_breath))
}

fn Sea.cells_in_use(self) -> Set<Cell> {
  claim every cell: Cell { result.has(cell) == @is_using(@ice, cell) }

  var in_use = Set<Cell>()
  for whale, cell in @whales {
    invariant every used: Cell {
      in_use.has(used)
        == any other, from in @whales { not _rest.has(other) and is_used_from(@ice, from, used) }
    }

    in_use.add(cell)
    if @is_under_ice(whale) { in_use.add_all(@reach(whale)) }
  }

  in_use
}

// Whether the ice is what one night makes of `before`, with the whales where they are now.
pub spec fn Sea.is_after_night(self, before: Ice) -> Bool {
  every cell: Cell { @ice.is_after_night(before, cell, @is_using(before, cell)) }
}

// Passes one night, and returns the number of cells that froze.
pub fn Sea.freeze(edit self) -> Size {
  claim identical(@whales, old @whales) and identical(@ice.pack, old @ice.pack)
  claim @is_after_night(old @ice)

  // The frost never closes over a whale.
  claim every _, cell in @whales { @ice.is_open(cell) == (old @ice).is_open(cell) }

  in_use = @cells_in_use()
  @ice.freeze(in_use)
}
