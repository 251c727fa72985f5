import ./pictures { cell, pack_of }

// b2 and c2 are a crack one cell wide. The pool beside them is two wide.
fn crack_and_pool() -> Ice {
  Ice(pack_of([
    "#######",
    "A.B..CC",
    "A.B..CC",
    ".######",
  ]))
}

test "a narrow crack turns to slush and then freezes, and wider water stays open" {
  var ice = crack_and_pool()
  expect ice.freeze(Set()) == 0
  expect ice.slush == Set.of([cell("b2"), cell("c2"), cell("d1")])
  expect ice.is_open(cell("b2"))

  expect ice.freeze(Set()) == 3
  expect ice.new_ice == Set.of([cell("b2"), cell("c2"), cell("d1")])
  expect ice.slush.is_empty() and not ice.is_open(cell("b2"))
}

test "using a crack clears its slush, so it needs two more nights to freeze" {
  var ice = crack_and_pool()
  _ = ice.freeze(Set())
  _ = ice.freeze(Set.of([cell("b2")]))
  _ = ice.freeze(Set())
  expect ice.is_open(cell("b2")) and not ice.is_open(cell("c2"))
  _ = ice.freeze(Set())
  expect not ice.is_open(cell("b2"))
}

test "a floe crushes slush and new ice, and leaves open water behind it" {
  var ice = crack_and_pool()
  for _ in 0..each(1, 2) { _ = ice.freeze(Set()) }
  expect ice.shove(1, :west) == [1]
  expect ice.shove(1, :east) == [1]
  expect ice.is_open(cell("b2")) and not ice.slush.has(cell("b2"))
}

test "a crack that runs east and west freezes too, but not in the bay" {
  var ice = Ice(pack_of(["", "....................AAAA"]))
  for _ in 0..2 { _ = ice.freeze(Set()) }
  expect ice.new_ice == Set.of([cell("a21"), cell("a22")])
}
