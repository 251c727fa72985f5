import ./pictures { cell, sea_of, whale }

test "the map shows outlines, land, frost, marks, and a whale under a floe" {
  var sea = sea_of(
    [
      "..AA.#.#",
      "...ABB##",
    ],
    [("@1", "a2"), ("&1", "c1")],
  )
  _ = sea.freeze()
  _ = sea.shove(0, :west)
  _ = sea.freeze()
  lines = draw(sea, Set.of([cell("b1")]), none).lines()
  expect lines.all(line => line.size < 80)
  expect lines[1..8].map(line => line.first_bytes(27).trim_end()) == [
    "    1  2  3  4  5  6  7  8",
    "     +-----+",
    "a  ~~|@1  A|~~ // ## // ##",
    "     +--+  |  +-----+   ##",
    "b  () ~~|  |::| B   |#####",
    "        +--+  +-----+",
    "c  &1 ~~ ~~ ~~ ~~ ~~ ~~ ~~",
  ]
}

test "where whales share a cell, each player sees their own" {
  sea = sea_of([], [("@1", "a1"), ("&2", "a1")])
  name = each("@1", "&2")
  expect draw(sea, Set(), whale(name).pod).contains("a  {name}")
}

test "a mark doesn't hide that a crack is about to freeze" {
  var sea = sea_of([".A.B"], [])
  _ = sea.freeze()
  expect draw(sea, Set.of([cell("a3")]), none).contains("a  ::| A|(:| B|~~")
}

test "a floe with a whale under each of its cells is still named" {
  var sea = sea_of(
    [
      "",
      "..A",
      "..A",
      "..A",
      "..A",
    ],
    [("@1", "b2"), ("&1", "c2"), ("@2", "d2"), ("&2", "e2")],
  )
  _ = sea.shove(0, :west)
  expect draw(sea, Set(), none).ends_with("Floe A is over b2 c2 d2 e2.\n")
}

test "each floe's letter is shown once, whichever of its cells have whales under them" {
  places = ["b2", "c2", "d2", "e2", "f2", "g2"].filter(_ => each(true, false))
  names = ["@1", "@2", "@3", "&1", "&2", "&3"]
  var sea = sea_of(
    ["", "..A", "..A", "..A", "..A", "..B", "..B"],
    List.filled_by(places.size, at => (names[at], places[at])),
  )
  for floe in 0..2 { _ = sea.shove(floe, :west) }
  drawn = draw(sea, Set(), none)
  expect drawn.count("A") == 1 and drawn.count("B") == 1
}
