// The floes, and how a shove travels through them.
import ./chart { Chart }
import ./grid { Cell, Direction }
import ./refusal { Refusal }

// A floe's position in the pack's list, which never changes.
pub type FloeId = Size

pub data Floe { cells: List<Cell> }

// Whether `other` is in this floe's way.
pub fn Floe.pushes(self, other: Floe, direction: Direction) -> Bool {
  claim result == any cell in @cells {
    any next in other.cells {
      next.column - cell.column == direction.columns and next.row - cell.row == direction.rows
    }
  }

  @cells.any(cell => cell.step(direction) is some(next) and other.cells.has(next))
}

// The edge of the sea counts as land.
pub fn Floe.is_blocked(self, chart: Chart, direction: Direction) -> Bool {
  claim result == any cell in @cells {
    not (0 <= cell.column + direction.columns < 24 and 0 <= cell.row + direction.rows < 10)
      or any shore in chart.land {
        shore.column - cell.column == direction.columns and shore.row - cell.row == direction.rows
      }
  }

  not @cells.all(cell => cell.step(direction) is some(next) and not chart.land.has(next))
}

// Whether this is `before`, with every cell one step further on.
pub spec fn Floe.has_slid_from(self, before: Floe, direction: Direction) -> Bool {
  @cells.size == before.cells.size and every at, cell in @cells {
    cell.column == before.cells[at].column + direction.columns
      and cell.row == before.cells[at].row + direction.rows
  }
}

fn Floe.slid(self, direction: Direction) -> Floe {
  claim result.has_slid_from(self, direction)

  Floe { cells: @cells.map(cell => cell.step(direction) else panic("a floe slid off the sea")) }
}

pub type Pack { pub readonly chart: Chart, pub readonly floes: List<Floe> = [] }
  // No floe overlaps land or another floe.
  claim every floe in @floes {
    every cell in floe.cells { not @chart.land.has(cell) }
  }
  claim every id, floe in @floes {
    every other_id, other in @floes {
      id == other_id or every cell in floe.cells { not other.cells.has(cell) }
    }
  }

pub fn Pack.new(take chart: Chart) -> Pack { Pack { chart } }

pub fn Pack.floe_at(self, cell: Cell) -> FloeId? { @floes.find_where(floe => floe.cells.has(cell)) }

// Whether a cell has neither land nor a floe.
pub fn Pack.is_clear(self, cell: Cell) -> Bool {
  claim result
    == ((every shore in @chart.land { shore != cell }) and every floe in @floes {
      every covered in floe.cells { covered != cell }
    })

  not @chart.land.has(cell) and not @floes.any(floe => floe.cells.has(cell))
}

pub fn Pack.add(edit self, take floe: Floe) {
  require floe.cells.all(cell => @is_clear(cell))
  claim @floes == old @floes + [floe] and identical(@chart, old @chart)

  @floes.push(floe)
}

// Whether `chain` is the nudged floe and all that it pushes, directly or through others.
pub spec fn Pack.is_chain(self, chain: [FloeId], nudged: FloeId, direction: Direction) -> Bool {
  chain.size > 0
    and chain[0] == nudged
    and (every id in chain { id < @floes.size })
    and (every at in 1..chain.size {
      any earlier in 0..at { @floes[chain[earlier]].pushes(@floes[chain[at]], direction) }
    })
    and (every id in chain {
      every other in 0..@floes.size {
        if @floes[id].pushes(@floes[other], direction) { chain.has(other) }
      }
    })
}

// Two chains of the same shove have the same floes, though maybe in another order.
pub proof fn Pack.chain_is_unique(
  self,
  one: [FloeId],
  other: [FloeId],
  nudged: FloeId,
  direction: Direction,
) {
  require @is_chain(one, nudged, direction), @is_chain(other, nudged, direction)

  about @is_chain(one, nudged, direction), @is_chain(other, nudged, direction)
  claim every id in one { other.has(id) }

  prove every done in 0..=one.size {
    every at in 0..done { other.has(one[at]) }
  }
}

pub fn Pack.chain(self, nudged: FloeId, direction: Direction) -> List<FloeId> {
  require nudged < @floes.size
  claim @is_chain(result, nudged, direction)

  var chain: List<FloeId> = [nudged], done = 0
  while done < chain.size {
    pusher = @floes[chain[done]]
    for id, floe in @floes {
      if not chain.has(id) and pusher.pushes(floe, direction) { chain.push(id) }
    }

    done += 1
  }

  chain
}

pub spec fn Pack.is_any_blocked(self, moved: [FloeId], direction: Direction) -> Bool {
  any id, floe in @floes { moved.has(id) and floe.is_blocked(@chart, direction) }
}

// Whether a floe would cover a cell, once those in `moved` had gone one step.
pub spec fn Pack.would_cover(self, moved: [FloeId], direction: Direction, cell: Cell) -> Bool {
  any id, floe in @floes {
    any part in floe.cells {
      if moved.has(id) {
        part.column + direction.columns == cell.column and part.row + direction.rows == cell.row
      } else {
        part == cell
      }
    }
  }
}

// Whether this is `before`, with the nudged floe's chain one step further on and all else the same.
pub spec fn Pack.is_after_shove(
  self,
  before: Pack,
  moved: [FloeId],
  nudged: FloeId,
  direction: Direction,
) -> Bool {
  before.is_chain(moved, nudged, direction)
    and identical(@chart, before.chart)
    and @floes.size == before.floes.size
    and every id, floe in @floes {
      if moved.has(id) {
        floe.has_slid_from(before.floes[id], direction)
      } else {
        floe == before.floes[id]
      }
    }
}

// Returns the floes that moved, beginning with the nudged one.
pub fn Pack.shove(edit self, nudged: FloeId, direction: Direction) -> List<FloeId> fails Refusal {
  claim if succeeds { not (old self).is_any_blocked(result, direction) }
  claim if fails {
    every moved: List<FloeId> {
      if @is_chain(moved, nudged, direction) { @is_any_blocked(moved, direction) }
    }
  }

  claim if fails { identical(self, old self) }
  claim if succeeds { @is_after_shove(old self, result, nudged, direction) }

  if nudged >= @floes.size { fail Refusal.no_such_floe }
  chain = @chain(nudged, direction)
  if chain.any(id => @floes[id].is_blocked(@chart, direction)) { fail Refusal.blocked_by_land }
  @floes = List.filled_by(@floes.size, id => if chain.has(id) {
    @floes[id].slid(direction)
  } else {
    @floes[id]
  })

  chain
}
