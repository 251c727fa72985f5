import ./pictures { cell, sea_of, whale }

fn places(sea: Sea, name: Str) -> Text {
  sea.breathing_places(whale(name)).map(place => place.name()).sorted().join(" ")
}

test "a whale swims up to four cells, under floes and around land, to free open water" {
  var sea = sea_of(
    [
      ".AAA..",
      "#AA#BB",
      ".#..BB",
    ],
    [("@1", "a1"), ("&1", "c4")],
  )
  expect places(sea, "@1") == "a5 c3"
  expect sea.swim(whale("@1"), cell("a6")) fails :too_far
  expect sea.swim(whale("@1"), cell("c1")) fails :too_far
  expect sea.swim(whale("@1"), cell(each("a2", "b1"))) fails :not_open_water
  expect sea.swim(whale("@2"), cell("a5")) fails :no_such_whale

  sea.swim(whale("@1"), cell("c3"))
  expect sea.swim(whale("@1"), cell(each("c3", "c4"))) fails :place_taken
}

// Shoving A west covers a3, and opens a5.
fn channel(whales: [(Str, Str)]) -> Sea { sea_of(["##.AA..", "#######"], whales) }

test "a whale that a floe covers has two cells of breath, and may share a place" {
  var sea = channel([("@1", "a3"), ("&1", "a7")])
  _ = sea.shove(0, :west)
  expect sea.is_under_ice(whale("@1"))
  expect places(sea, "@1") == "a5"
  expect sea.swim(whale("@1"), cell("a6")) fails :too_far

  sea.swim(whale("&1"), cell("a5"))
  sea.swim(whale("@1"), cell("a5"))
  expect not sea.is_under_ice(whale("@1"))
}

test "a shove is refused if it leaves a whale three cells from open water" {
  var sea = sea_of([".AAA.", "#####"], [("@1", "a1")])
  before = sea.ice.pack.floes
  expect sea.shove(0, :west) fails :strands_a_whale
  expect sea.ice.pack.floes == before
}

test "a shove is refused if it closes the last crack of a whale that's already covered" {
  var sea = sea_of([".AABB.", "######"], [("@1", "a1")])
  _ = sea.shove(0, :west)
  expect sea.shove(1, :west) fails :strands_a_whale
}

test "the frost spares a crack that a whale is in, or that a covered whale needs" {
  var sea = channel([("@1", "a3"), ("&1", "a7")])
  _ = sea.shove(0, :west)
  for _ in 0..5 { _ = sea.freeze() }
  expect sea.ice.new_ice == Set.of([cell("a6")])
}

test "a whale that surfaces in the bay leaves the sea" {
  var sea = sea_of([], [("@1", "a19"), ("@2", "b19")])
  sea.swim(whale("@1"), cell("a23"))
  sea.swim(whale("@2"), cell("b22"))
  expect sea.whales_of(:first) == [whale("@2")]
}
