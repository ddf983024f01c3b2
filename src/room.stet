// A pantry's floor and furniture, and what can be seen across it.
import json { Json }

pub const side = 8

pub type Coordinate = Int where 0 <= it < side

// x grows to the east and y to the south, from the map's top left corner.
pub data Square is Json { x: Coordinate, y: Coordinate }

pub table Direction | dx: Int | dy: Int {
  north             | 0       | -1
  east              | 1       | 0
  south             | 0       | 1
  west              | -1      | 0
}

// Returns none where there's a wall.
pub fn Square.next(self, direction: Direction) -> Square? {
  Square { x: try Coordinate.of(@x + direction.dx), y: try Coordinate.of(@y + direction.dy) }
}

pub fn Square.is_by_wall(self) -> Bool { @x == 0 or @y == 0 or @x == side - 1 or @y == side - 1 }

// Cats walk and see only where it's clear.
pub table Tile | symbol: Char | cost: Int | is_clear: Bool | admits_mouse: Bool {
  floor        | '.'          | 0         | true           | true
  cheese       | 'C'          | 0         | true           | true
  hole         | 'H'          | 0         | false          | true
  stool        | 'n'          | 1         | false          | true
  crate        | '#'          | 2         | false          | false
}

// The tiles go row by row.
pub data Room { tiles: [Tile; side * side] }

pub fn Room.tile(self, at: Square) -> Tile { @tiles[at.y * side + at.x] }

pub fn Room.cost(self) -> Int {
  claim result == 2 * @tiles.count(tile => tile is :crate) + @tiles.count(tile => tile is :stool)

  @tiles.sum(tile => tile.cost)
}

pub fn squares() -> List<Square> {
  List.filled_by(side * side, at => Square { x: at % side, y: at / side })
}

// Reads a map, which has a row of symbols for each row of tiles.
pub fn parse(map: [Text]) -> Room? {
  if map.size != side { return none }
  var tiles = [Tile.floor; side * side]
  for y, row in map {
    symbols = row.char_list()
    if symbols.size != side { return none }
    for x, symbol in symbols {
      tiles[y * side + x] = try Tile.all.first_where(tile => tile.symbol == symbol)
    }
  }

  Room { tiles }
}

pub fn Room.to_map(self) -> List<Text> { draw(at => @tile(at).symbol) }

// Returns a row of text for each row of squares.
pub fn draw(symbol_at: fn(Square) -> Char) -> List<Text> {
  var rows = List<Text>()
  for y in 0..side {
    var row = ""
    for x in 0..side { row.push_char(symbol_at(Square { x, y })) }
    rows.push(row)
  }

  rows
}

// Where a cat is, and which way it looks.
pub data Pose { at: Square, facing: Direction }

// A cat sees straight ahead, up to the first square that isn't clear. That leaves out its own.
pub fn Room.sees(self, cat: Pose, target: Square) -> Bool {
  claim result == (is_ahead(cat, target) and @is_open_between(cat.at, target))
  claim terminates

  var at = cat.at
  loop {
    invariant at == cat.at or is_ahead(cat, at)
    invariant @is_open_between(cat.at, at)
    invariant not (is_ahead(cat, target) and lies_between(cat.at, target, at))
    decreases side - cat.at.steps_to(at)

    at = at.next(cat.facing) else return false
    if not @tile(at).is_clear { return false }
    if at == target { return true }
  }
}

pub spec fn Square.steps_to(self, other: Square) -> Int {
  (other.x - @x).abs() + (other.y - @y).abs()
}

pub spec fn is_ahead(cat: Pose, target: Square) -> Bool {
  match cat.facing {
    :north => target.x == cat.at.x and target.y < cat.at.y
    :east => target.y == cat.at.y and target.x > cat.at.x
    :south => target.x == cat.at.x and target.y > cat.at.y
    :west => target.y == cat.at.y and target.x < cat.at.x
  }
}

// This counts `to`, but not `from`.
spec fn lies_between(from: Square, at: Square, to: Square) -> Bool {
  at != from
    and min(from.x, to.x) <= at.x <= max(from.x, to.x)
    and min(from.y, to.y) <= at.y <= max(from.y, to.y)
}

// No furniture or hole is between the two squares, or on the second.
pub spec fn Room.is_open_between(self, from: Square, to: Square) -> Bool {
  every at: Square {
    if lies_between(from, at, to) { @tile(at) is :floor | :cheese }
  }
}
