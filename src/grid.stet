// The cells of the sea. Players name one by its row's letter and its column's number, as in c12.

pub const width = 24
pub const height = 10
pub const bay_width = 2  // The far bay is this many columns at the east end.

pub type Column = Int where 0 <= it < width
pub type Row = Int where 0 <= it < height
pub data Cell { column: Column, row: Row }

pub table Direction | columns: Int | rows: Int {
  north             | 0            | -1
  east              | 1            | 0
  south             | 0            | 1
  west              | -1           | 0
}

// Returns none for a place beyond the edge of the sea.
pub fn cell_at(column: Int, row: Int) -> Cell? {
  Cell { column: try Column.of(column), row: try Row.of(row) }
}

pub fn all_cells() -> List<Cell> {
  claim every cell: Cell { result.has(cell) }

  cells = List.filled_by(width * height, at => Cell { column: at / height, row: at % height })
  prove every cell: Cell { cells[cell.column * height + cell.row] == cell }
  cells
}

pub fn Cell.step(self, direction: Direction) -> Cell? {
  claim every next: Cell {
    (result == next)
      == (next.column == @column + direction.columns and next.row == @row + direction.rows)
  }

  // North is toward row a, and east is toward the bay.
  claim if result is some(next) {
    match direction {
      :north => next.column == @column and next.row == @row - 1
      :east => next.column == @column + 1 and next.row == @row
      :south => next.column == @column and next.row == @row + 1
      :west => next.column == @column - 1 and next.row == @row
    }
  }

  claim if result is some(next) { @distance_to(next) == 1 }

  cell_at(@column + direction.columns, @row + direction.rows)
}

pub fn Cell.neighbors(self) -> List<Cell> {
  claim every other: Cell { result.has(other) == (@distance_to(other) == 1) }

  Direction.all.filter_map(direction => @step(direction))
}

// The number of steps between two cells if nothing is in the way.
pub fn Cell.distance_to(self, other: Cell) -> Int {
  claim result
    == max(@column - other.column, other.column - @column) + max(@row - other.row, other.row - @row)

  (@column - other.column).abs() + (@row - other.row).abs()
}

pub fn Cell.is_in_bay(self) -> Bool {
  // The bay is the last two columns, which players call 23 and 24.
  claim result == (@column + 1 == 23 or @column + 1 == 24)

  @column >= width - bay_width
}

pub fn Cell.name(self) -> Text { "{row_letter(@row)}{@column + 1}" }

pub fn row_letter(row: Row) -> Char { Char(u8(Int('a') + row)) }

pub fn parse_cell(word: Str) -> Cell? {
  letter = try word.bytes.first()
  number = try word.bytes[1..].parse_digits(10)
  cell_at((try u8.of(number)) - 1, Int(letter) - Int('a'))
}

test "every cell's name reads back" {
  expect Set.of(all_cells()).size == width * height
  for cell in all_cells() { expect parse_cell(cell.name()) == cell }
}

expect parse_cell("c12") == Cell { column: 11, row: 2 }

expect parse_cell(each("", "a", "a0", "a25", "k1", "12", "a-1", "é1", "a99999999999999999999"))
  is none
