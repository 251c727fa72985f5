import ./generate { Seed }

// The same estimate, worked out with the chart's own routes.
fn plain_worth(surface: Ice, from: Cell) -> Int {
  first = places_from(surface, from)
  second = first.flat_map(cell => places_from(surface, cell))
  column_worth(first) + column_worth(second)
}

fn places_from(surface: Ice, from: Cell) -> List<Cell> {
  breath = if surface.is_open(from) { 4 } else { 2 }
  surface.pack.chart.reach(from, breath).keys().filter(cell => surface.is_open(cell))
}

fn column_worth(cells: [Cell]) -> Int {
  cells.map(cell => if cell.is_in_bay() { 26 } else { cell.column + 1 }).max() else 0
}

test "an outlook agrees with the chart's routes, among floes, land and new ice" (
  seed: Seed,
  from: Cell,
) {
  var frozen = generate.new_sea(seed, 1)
  for _ in 0..2 { _ = frozen.freeze() }
  expect Outlook(frozen.ice).worth(from) == plain_worth(frozen.ice, from)
}
