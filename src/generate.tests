fn is_connected(cells: [Cell]) -> Bool {
  var found: List<Cell> = [cells[0]]
  for _ in cells {
    found = cells.filter(cell => found.any(other => other.distance_to(cell) <= 1))
  }

  found.size == cells.size
}

test "a new sea has whole floes, an open bay, and a level start" (seed: Seed, pods: PodCount) {
  fresh = new_sea(seed, pods)
  floes = fresh.ice.pack.floes
  expect 10 <= floes.size <= 26
  expect floes.all(floe => floe.cells.size >= 4 and is_connected(floe.cells))
  expect grid.all_cells().all(cell => fresh.ice.is_open(cell) or not cell.is_in_bay())

  expect Set.of(fresh.whales.values()).size == 3 * pods
  for pod in Pod.all[..pods] {
    expect fresh.whales_of(pod).map(whale => fresh.whales[whale].column) == [1, 0, 1]
  }
}

test "the seed decides the ice, whoever is racing" {
  expect new_sea(7, 1).ice.pack.floes == new_sea(7, 4).ice.pack.floes
  expect new_sea(7, 1).ice.pack.floes != new_sea(8, 1).ice.pack.floes
}
