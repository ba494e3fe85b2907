// Dominoes, and the sets that they come in.

// Double-eighteen is the largest set that's sold.
pub const max_pips = 18

pub type Pips = Int where 0 <= it <= max_pips

// A set is named by its highest number, so 6 is the double-six set.
pub type DominoSet = Int where 1 <= it <= max_pips, "must be from 1 to 18"

// A domino is the same either way round, so its lower number always comes first.
pub data Tile { low: Pips, high: Pips } where low <= high

pub Tile is Shown {
  fn text(self) -> Text { "{@low}-{@high}" }
}

pub fn Tile.of(one: Pips, other: Pips) -> Tile {
  claim (result.low, result.high) == (one, other) or (result.low, result.high) == (other, one)

  Tile { low: min(one, other), high: max(one, other) }
}

// Lists the set in the order 0-0, 0-1, 0-2 and so on.
pub fn full_set(set: DominoSet) -> List<Tile> {
  claim every tile: Tile { result.has(tile) == (tile.high <= set) }

  var tiles = List<Tile>()
  for low in 0..set + 1 {
    for high in low..set + 1 {
      invariant every tile: Tile {
        tiles.has(tile)
          == (tile.high <= set and (tile.low < low or (tile.low == low and tile.high < high)))
      }

      tiles.push(Tile { low, high })
    }
  }

  tiles
}

pub fn tile_count(set: DominoSet) -> Int { (set + 1) * (set + 2) / 2 }

pub fn set_name(set: DominoSet) -> Text { "double-{number_words[set - 1]}" }

const number_words: List<Text> = [
  "one", "two", "three", "four", "five", "six", "seven", "eight", "nine", "ten", "eleven", "twelve",
  "thirteen", "fourteen", "fifteen", "sixteen", "seventeen", "eighteen",
]

expect "{full_set(2)}" == "[0-0, 0-1, 0-2, 1-1, 1-2, 2-2]"
expect [6, 9, 12, 18].map(set => tile_count(set)) == [28, 55, 91, 190]
expect set_name(6) == "double-six" and set_name(max_pips) == "double-eighteen"
expect [9, 12, 15].map(set => set_name(set)) == ["double-nine", "double-twelve", "double-fifteen"]

test "a set has no tile twice" (set: DominoSet) {
  expect full_set(set).size == tile_count(set)
  expect Set.of(full_set(set)).size == tile_count(set)
}
