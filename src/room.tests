const map: List<Text> = [
  "H.......",
  "...n....",
  "........",
  ".#....C.",
  "........",
  "........",
  "........",
  "........",
]

fn sample() -> Room { parse(map) else panic("the map is valid") }

fn seen_from(x: Coordinate, y: Coordinate, facing: Direction) -> List<(Int, Int)> {
  cat = Pose { at: Square { x, y }, facing }
  squares().filter(at => sample().sees(cat, at)).map(at => (Int(at.x), Int(at.y)))
}

test "a map is read row by row" {
  expect sample().tile(Square { x: 6, y: 3 }) == :cheese
  expect sample().tile(Square { x: 3, y: 1 }) == :stool
  expect sample().cost() == 3
  expect sample().to_map() == map
}

test "a map of the wrong shape, or with an unknown symbol, is refused" {
  expect parse(map[1..]) is none
  expect parse(map + ["........"]) is none
  var wrong = copy map
  wrong[7] = each("", ".......", ".........", ".......?", "......é")
  expect parse(wrong) is none
}

test "a cat sees past the cheese to the wall" {
  expect seen_from(3, 3, :east) == [(4, 3), (5, 3), (6, 3), (7, 3)]
  expect seen_from(3, 7, :south).is_empty()
}

test "a cat sees neither into nor past a crate, a stool or the hole" {
  expect seen_from(3, 3, :west) == [(2, 3)]
  expect seen_from(3, 3, :north) == [(3, 2)]
  expect seen_from(0, 2, :north) == [(0, 1)]
}
