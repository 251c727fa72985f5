// The surface of the sea: the floes, and the new ice that forms in the cracks between them.
import ./grid { Cell, Direction }
import ./pack { FloeId, Pack }
import ./refusal { Refusal }

// A narrow crack that's left unused is slush after one night, and new ice after a second. Slush is
// still open water. New ice isn't, but it doesn't stop a floe, which crushes it.
pub type Ice {
  pub readonly pack: Pack,
  pub readonly slush: Set<Cell> = Set(),
  pub readonly new_ice: Set<Cell> = Set(),
}
  // No frost is hidden under a floe, so a floe that moves on leaves open water.
  claim every cell in @slush { @pack.is_clear(cell) }
  claim every cell in @new_ice { @pack.is_clear(cell) }

pub fn Ice.new(take floes: Pack) -> Ice { Ice { pack: floes } }

// Whether a whale can breathe here.
pub fn Ice.is_open(self, cell: Cell) -> Bool {
  claim result
    == not (@pack.chart.land.has(cell)
      or @new_ice.has(cell)
      or any floe in @pack.floes { floe.cells.has(cell) })

  @pack.is_clear(cell) and not @new_ice.has(cell)
}

// Whether the frost is `before`'s, less what the floes now cover.
pub spec fn Ice.is_crushed_from(self, before: Ice) -> Bool {
  every cell: Cell {
    @slush.has(cell) == (before.slush.has(cell) and @pack.is_clear(cell))
      and @new_ice.has(cell) == (before.new_ice.has(cell) and @pack.is_clear(cell))
  }
}

// Returns the floes that moved, beginning with the nudged one.
pub fn Ice.shove(edit self, nudged: FloeId, direction: Direction) -> List<FloeId> fails Refusal {
  claim @is_crushed_from(old self)

  moved = @pack.shove(nudged, direction)
  @slush.retain(cell => @pack.is_clear(cell))
  @new_ice.retain(cell => @pack.is_clear(cell))
  moved
}

// Whether a cell is open water outside the bay, with none on two opposite sides of it.
pub spec fn Ice.is_crack(self, cell: Cell) -> Bool {
  @is_open(cell)
    and not cell.is_in_bay()
    and (not (@is_open_at(cell.column, cell.row - 1) or @is_open_at(cell.column, cell.row + 1))
      or not (@is_open_at(cell.column - 1, cell.row) or @is_open_at(cell.column + 1, cell.row)))
}

spec fn Ice.is_open_at(self, column: Int, row: Int) -> Bool {
  0 <= column < grid.width and 0 <= row < grid.height and @is_open(Cell { column, row })
}

fn Ice.is_narrow_crack(self, cell: Cell) -> Bool {
  claim result == @is_crack(cell)

  @is_open(cell)
    and not cell.is_in_bay()
    and (@is_closed_in(cell, [:north, :south]) or @is_closed_in(cell, [:east, :west]))
}

fn Ice.is_closed_in(self, cell: Cell, sides: [Direction]) -> Bool {
  not sides.any(side => cell.step(side) is some(next) and @is_open(next))
}

// Whether a cell is as one night leaves it. An unused crack turns to slush, or to new ice if it was
// slush already. Any other slush clears, and new ice stays.
pub spec fn Ice.is_after_night(self, before: Ice, cell: Cell, is_used: Bool) -> Bool {
  if before.is_crack(cell) and not is_used {
    @new_ice.has(cell) == before.slush.has(cell) and @slush.has(cell) != before.slush.has(cell)
  } else {
    @new_ice.has(cell) == before.new_ice.has(cell) and not @slush.has(cell)
  }
}

// Passes one night, and returns the number of cells that froze.
pub fn Ice.freeze(edit self, in_use: Set<Cell>) -> Size {
  claim identical(@pack, old @pack)
  claim every cell in in_use { @is_open(cell) == (old self).is_open(cell) }
  claim every cell: Cell { @is_after_night(old self, cell, in_use.has(cell)) }

  // Nothing freezes without a night's warning, and the bay never does.
  claim every cell in @new_ice {
    (old @new_ice).has(cell) or ((old @slush).has(cell) and not cell.is_in_bay())
  }

  unused = grid.all_cells().filter(cell => not in_use.has(cell) and @is_narrow_crack(cell))
  frozen = unused.filter(cell => @slush.has(cell))
  @slush = Set.of(unused.filter(cell => not @slush.has(cell)))
  @new_ice.extend(frozen)
  frozen.size
}
