// The surface of the sea: the floes, and the new ice that forms in the cracks between them.
import ./grid { Cell, Direction }
import ./pack { FloeId, Pack }
import ./refusal { Refusal }

// A narrow crack that's left unused is slush after one night, and new ice after a second. Slush is
// still open water. New ice isn't, but it doesn't stop a floe, which crushes it.
pub type Ice {
  pub readonly pack: Pack,
  pub readonly slush: Set<Cell> = Set(),
  pub readonly new_ice: Set<Cell> = Set(),
}

pub fn Ice.new(take floes: Pack) -> Ice { Ice { pack: floes } }

// Whether a whale can breathe here.
pub fn Ice.is_open(self, cell: Cell) -> Bool {
  claim result
    == not (@pack.chart.land.has(cell)
      or @new_ice.has(cell)
      or any floe in @pack.floes { floe.cells.has(cell) })

  @pack.is_clear(cell) and not @new_ice.has(cell)
}

// Returns the floes that moved, beginning with the nudged one.
pub fn Ice.shove(edit self, nudged: FloeId, direction: Direction) -> List<FloeId> fails Refusal {
  moved = @pack.shove(nudged, direction)
  @slush.retain(cell => @pack.is_clear(cell))
  @new_ice.retain(cell => @pack.is_clear(cell))
  moved
}

fn Ice.is_narrow_crack(self, cell: Cell) -> Bool {
  @is_open(cell)
    and not cell.is_in_bay()
    and (@is_closed_in(cell, [:north, :south]) or @is_closed_in(cell, [:east, :west]))
}

fn Ice.is_closed_in(self, cell: Cell, sides: [Direction]) -> Bool {
  not sides.any(side => cell.step(side) is some(next) and @is_open(next))
}

// Passes one night, and returns the number of cells that froze.
pub fn Ice.freeze(edit self, in_use: Set<Cell>) -> Size {
  claim identical(@pack, old @pack)
  claim every cell in in_use { @is_open(cell) == (old self).is_open(cell) }

  unused = grid.all_cells().filter(cell => not in_use.has(cell) and @is_narrow_crack(cell))
  frozen = unused.filter(cell => @slush.has(cell))
  @slush = Set.of(unused.filter(cell => not @slush.has(cell)))
  @new_ice.extend(frozen)
  frozen.size
}
