// Builds test positions from pictures of the sea's north-west corner. `#` is land, A, B and so on
// are floes, and anything else is water, as is all that the picture leaves out.
import ./chart { Chart }
import ./grid { Cell }
import ./pack { Floe, Pack }

pub fn cell(name: Str) -> Cell { grid.parse_cell(name) else panic("no such cell") }

pub fn cells_marked(picture: [Str], mark: u8) -> List<Cell> {
  grid.all_cells().filter(place => picture.get(place.row)?.get(place.column) == mark)
}

pub fn pack_of(picture: [Str]) -> Pack {
  var drawn = Pack(Chart { land: Set.of(cells_marked(picture, '#')) })
  for letter in "ABCDEFGH".bytes {
    cells = cells_marked(picture, letter)
    if not cells.is_empty() { drawn.add(Floe { cells }) }
  }

  drawn
}
