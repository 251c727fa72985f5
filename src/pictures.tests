// Builds test positions from pictures of the sea's north-west corner. `#` is land, A, B and so on
// are floes, and anything else is water, as is all that the picture leaves out.
import ./chart { Chart }
import ./grid { Cell }
import ./ice { Ice }
import ./pack { Floe, Pack }
import ./sea { Pod, Sea, Whale, WhaleNumber }

pub fn cell(name: Str) -> Cell { grid.parse_cell(name) else panic("no such cell") }

pub fn cells_marked(picture: [Str], mark: u8) -> List<Cell> {
  grid.all_cells().filter(place => picture.get(place.row)?.get(place.column) == mark)
}

pub fn pack_of(picture: [Str]) -> Pack {
  var drawn = Pack(Chart { land: Set.of(cells_marked(picture, '#')) })
  for letter in "ABCDEFGH".bytes {
    cells = cells_marked(picture, letter)
    if not cells.is_empty() { drawn.add(Floe { cells }) }
  }

  drawn
}

pub fn whale(name: Str) -> Whale {
  pod = Pod.all.first_where(each => name.starts_with(each.symbol)) else panic("no such pod")
  Whale { pod, number: WhaleNumber(name[1..].to_int() else panic("no such whale")) }
}

// `whales` has each one's name and cell, as in ("@1", "b2").
pub fn sea_of(picture: [Str], whales: [(Str, Str)]) -> Sea {
  var drawn = Sea(Ice(pack_of(picture)))
  for (name, place) in whales { drawn.add_whale(whale(name), cell(place)) }
  drawn
}
