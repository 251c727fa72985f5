// How far east a whale could get in its next two swims, if the ice stayed as it is and no other
// whale were in its way. A hard computer asks this hundreds of times a turn, so it works on bits.
// It's only an estimate to choose moves by, and no rule depends on it.
import ./grid { Cell }
import ./ice { Ice }
import ./sea

const bay_worth = 26  // The bay counts as this column, since a whale that gets there scores.

// A set of cells, with a bit for each column of each row.
type Mask { rows: [u32; grid.height] = [0; grid.height] }

const whole_sea = Mask { rows: [(1 << grid.width) - 1; grid.height] }

fn Mask.add(edit self, cell: Cell) { @rows[cell.row] |= 1 << cell.column }

fn Mask.remove(edit self, cell: Cell) { @rows[cell.row] &= ~(1 << cell.column) }

fn Mask.has(self, cell: Cell) -> Bool { (@rows[cell.row] & (1 << cell.column)) != 0 }

fn Mask.keep_within(edit self, other: Mask) {
  for row in 0..grid.height { @rows[row] &= other.rows[row] }
}

// Adds the cells that are one more step away, which may be beyond the east edge.
fn Mask.spread(edit self) {
  before = @rows
  for row, bits in before {
    @rows[row] |= (bits << 1) | (bits >> 1)
    if row > 0 { @rows[row - 1] |= bits }
    if row + 1 < grid.height { @rows[row + 1] |= bits }
  }
}

// The number that players give the easternmost column with a cell in it.
fn Mask.east_end(self) -> Int {
  var columns: u32 = 0
  for bits in @rows { columns |= bits }
  32 - columns.leading_zeros()
}

pub type Outlook { off_land: Mask, open: Mask }

pub fn Outlook.new(surface: Ice) -> Outlook {
  var off_land = whole_sea
  for cell in surface.pack.chart.land { off_land.remove(cell) }
  var open = off_land
  for cell in surface.new_ice { open.remove(cell) }
  for floe in surface.pack.floes {
    for cell in floe.cells { open.remove(cell) }
  }

  Outlook { off_land, open }
}

// Adds up the columns that a whale could get to with one swim and with two.
pub fn Outlook.worth(self, from: Cell) -> Int {
  var reached = Mask {}, total = 0
  reached.add(from)
  for swim in 0..2 {
    breath = if swim == 0 and not @open.has(from) { sea.held_breath } else { sea.full_breath }
    for _ in 0..breath {
      reached.spread()
      reached.keep_within(@off_land)
    }

    reached.keep_within(@open)
    column = reached.east_end()
    total += if column > grid.width - grid.bay_width { bay_worth } else { column }
  }

  total
}
