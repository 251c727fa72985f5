// Where the land is, and how far a whale can get around it.
import ./grid { Cell }

pub data Chart { land: Set<Cell> }

// Whether a whale can get from one cell to another in at most this many steps, none onto land.
pub spec fn Chart.has_route(self, from: Cell, to: Cell, steps: Int) -> Bool {
  decreases steps

  if steps <= 0 { return from == to }
  @has_route(from, to, steps - 1)
    or (not @land.has(to) and any last: Cell {
      last.distance_to(to) == 1 and @has_route(from, last, steps - 1)
    })
}

pub fn Chart.reach(self, from: Cell, steps: Size) -> Set<Cell> {
  claim every to: Cell { result.has(to) == @has_route(from, to, steps) }

  var reached = Set.of([from])
  for taken in 0..steps {
    invariant every to: Cell { reached.has(to) == @has_route(from, to, taken) }

    reached = @spread(reached)
  }

  reached
}

// Adds the cells that are one more step away.
fn Chart.spread(self, cells: Set<Cell>) -> Set<Cell> {
  claim every to: Cell {
    result.has(to)
      == (cells.has(to) or (not @land.has(to) and any last in cells { last.distance_to(to) == 1 }))
  }

  var wider = copy cells
  for cell in cells {
    invariant every to: Cell {
      wider.has(to)
        == (cells.has(to)
          or (not @land.has(to)
            and any last in cells { not _rest.has(last) and last.distance_to(to) == 1 }))
    }

    wider.extend(cell.neighbors().filter(next => not @land.has(next)))
  }

  wider
}

// A route is never shorter than the straight way.
pub proof fn Chart.route_has_no_shortcut(self, from: Cell, to: Cell, steps: Size) {
  claim if @has_route(from, to, steps) { from.distance_to(to) <= steps }
  decreases steps

  if steps > 0 {
    prove every last: Cell {
      if @has_route(from, last, steps - 1) { from.distance_to(last) <= steps - 1 }
    } by {
      @route_has_no_shortcut(from, last, steps - 1)
    }
  }
}

test "a whale goes around land, and not through it or past the edge" {
  chart = Chart { land: Set.of([Cell { column: 1, row: 0 }]) }
  corner = Cell { column: 0, row: 0 }
  expect chart.reach(corner, 2).map(cell => cell.name()).sorted() == ["a1", "b1", "b2", "c1"]
  expect not chart.reach(corner, 3).has(Cell { column: 2, row: 0 })
  expect chart.reach(corner, 4).has(Cell { column: 2, row: 0 })
}
