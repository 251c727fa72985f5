import ./pictures { pack_of }

test "a floe pushes those in its way, and slides past those beside and behind it" {
  var pack = pack_of([
    "DAABB.",
    "D.A.BC",
    ".EE...",
  ])
  expect pack.shove(0, :east) == [0, 1, 2]
  expect pack.floes
    == pack_of([
      "D.AABB.",
      "D..A.BC",
      ".EE....",
    ]).floes
}

test "floes that are hooked together move together, whichever is nudged" {
  var pack = pack_of([
    "AAA",
    "ABA",
    ".B.",
  ])
  expect pack.shove(each(0, 1), :east).sorted() == [0, 1]
  expect pack.floes
    == pack_of([
      ".AAA",
      ".ABA",
      "..B.",
    ]).floes
}

test "land or the edge anywhere along the chain stops every floe" {
  start = pack_of([
    "C.....",
    "AAB.D.",
    "..BBD#",
  ])
  var pack = copy start
  expect pack.shove(0, each(:east, :north, :west)) fails :blocked_by_land
  expect pack.shove(4, :south) fails :no_such_floe
  expect pack.floes == start.floes
  expect pack.shove(0, :south) == [0]
}
