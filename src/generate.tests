import ./grid { Direction }

fn is_connected(cells: [Cell]) -> Bool {
  var found: List<Cell> = [cells[0]]
  for _ in cells {
    found = cells.filter(cell => found.any(other => other.distance_to(cell) <= 1))
  }

  found.size == cells.size
}

test "a new sea has whole floes, a way to an open bay, and a level start" (
  seed: Seed,
  pods: PodCount,
) {
  fresh = new_sea(seed, pods)
  floes = fresh.ice.pack.floes
  expect 10 <= floes.size <= 26
  expect floes.all(floe => floe.cells.size >= 4 and is_connected(floe.cells))
  expect grid.all_cells().all(cell => fresh.ice.is_open(cell) or not cell.is_in_bay())

  // Land doesn't wall off the bay.
  chart = fresh.ice.pack.chart
  expect chart.reach(Cell { column: 0, row: 0 }, 40).any(cell => cell.is_in_bay())

  expect Set.of(fresh.whales.values()).size == 3 * pods
  for pod in Pod.all[..pods] {
    expect fresh.whales_of(pod).map(whale => fresh.whales[whale].column) == [1, 0, 1]
  }
}

test "the seed decides the ice, whoever is racing" {
  expect new_sea(7, 1).ice.pack.floes == new_sea(7, 4).ice.pack.floes
  expect new_sea(7, 1).ice.pack.floes != new_sea(8, 1).ice.pack.floes
}

test "there's room to shove floes in every direction" {
  for direction in Direction.all {
    allowed = List.filled_by(20, seed => {
      start = new_sea(Seed(seed), 2).ice.pack
      List.filled_by(start.floes.size, id => id).count(id => {
        start.chain(id, direction)
          .all(each => not start.floes[each].is_blocked(start.chart, direction))
      })
    })

    expect allowed.sum() >= 20 * 5
  }
}
