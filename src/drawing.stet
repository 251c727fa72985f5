// Draws the sea in ASCII, within 80 columns. A cell is two characters wide, and has a line above it
// and a column to its left for the outlines of floes.
import ./grid { Cell, Row }
import ./pack { FloeId }
import ./sea { Pod, Sea }

pub const legend: Str =
  "~~ water  :: freezing  () (: in reach  // new ice  ## land  @1 whale  A floe\n"

pub fn floe_name(id: FloeId) -> Char { Char(u8(Int('A') + id)) }

// `marked` has the breathing places to mark. Where whales share a cell, `viewer`'s is drawn.
pub fn draw(sea: Sea, marked: Set<Cell>, viewer: Pod?) -> Text {
  var lines: List<Text> = ["-bay-".pad_start(3 * grid.width + 2), column_numbers()]
  for row in 0..=grid.height {
    lines.push("  {outline_above(sea, row)}")
    if Row.of(row) is some(inside) {
      lines.push(
        "{grid.row_letter(inside)} {row_of_cells(sea, inside, marked, viewer)} {grid.row_letter(inside)}"
      )
    }
  }

  lines.push(column_numbers())
  for id, floe in sea.ice.pack.floes {
    if label_place(sea, id) is none {
      lines.push(
        "Floe {floe_name(id)} is over {floe.cells.map(cell => cell.name()).sorted().join(" ")}."
      )
    }
  }

  lines.map(line => "{line.trim_end()}\n").join("")
}

fn column_numbers() -> Text {
  "  " + List.filled_by(grid.width, column => "{column + 1}".pad_start(3)).join("")
}

// What fills a place, as far as outlines are concerned. Beyond the edge, it's `water`.
type Ground = water | land | floe(FloeId)

fn ground_at(sea: Sea, column: Int, row: Int) -> Ground {
  cell = grid.cell_at(column, row) else return :water
  if sea.ice.pack.floe_at(cell) is some(id) { return :floe(id) }
  if sea.ice.pack.chart.land.has(cell) { :land } else { :water }
}

fn has_outline(a: Ground, b: Ground) -> Bool { a != b and (a is :floe(_) or b is :floe(_)) }

// The character between two cells, which is `outline` at the edge of a floe.
fn between(a: Ground, b: Ground, outline: Str) -> Str {
  if has_outline(a, b) { outline } else if a is :land and b is :land { "#" } else { " " }
}

fn outline_above(sea: Sea, row: Int) -> Text {
  var line = ""
  for column in 0..=grid.width {
    (above_left, above) = (ground_at(sea, column - 1, row - 1), ground_at(sea, column, row - 1))
    (left, here) = (ground_at(sea, column - 1, row), ground_at(sea, column, row))
    runs_across = has_outline(above_left, left) or has_outline(above, here)
    runs_down = has_outline(above_left, above) or has_outline(left, here)
    line.add(corner(runs_across, runs_down))
    line.add(between(above, here, "-").repeat(2))
  }

  line
}

table corner(runs_across: Bool, runs_down: Bool) -> Str {
  true  | true  => "+"
  true  | false => "-"
  false | true  => "|"
  false | false => " "
}

fn row_of_cells(sea: Sea, row: Row, marked: Set<Cell>, viewer: Pod?) -> Text {
  var line = ""
  for column in 0..=grid.width {
    line.add(between(ground_at(sea, column - 1, row), ground_at(sea, column, row), "|"))
    if grid.cell_at(column, row) is some(cell) { line.add(face(sea, cell, marked, viewer)) }
  }

  line
}

fn face(sea: Sea, cell: Cell, marked: Set<Cell>, viewer: Pod?) -> Text {
  whales = sea.whales.keys().filter(whale => sea.whales[whale] == cell)
  if (whales.first_where(whale => whale.pod == viewer) else whales.first()) is some(whale) {
    return whale.name()
  }

  if sea.ice.pack.floe_at(cell) is some(id) {
    return if label_place(sea, id) == cell { " {floe_name(id)}" } else { "  " }
  }

  if sea.ice.pack.chart.land.has(cell) { return "##" }
  if sea.ice.new_ice.has(cell) { return "//" }
  water_face(marked.has(cell), sea.ice.slush.has(cell))
}

table water_face(is_marked: Bool, is_freezing: Bool) -> Str {
  false | false => "~~"
  false | true  => "::"
  true  | false => "()"
  true  | true  => "(:"
}

// The most central of a floe's cells that has no whale under it.
fn label_place(sea: Sea, id: FloeId) -> Cell? {
  cells = sea.ice.pack.floes[id].cells
  free = cells.filter(cell => not sea.whales.any((_, taken) => taken == cell))
  free.min_by(cell => cells.sum(other => cell.distance_to(other)))
}
