import ./samples { across, down, grid_of }
import ./tiles { Tile }

const sample = grid_of(2, "0011/2202/1120")
const corner = Square { row: 0, column: 3 }

test "a forced domino says what forced it" {
  expect describe_step(sample, :lay(Forced { need: :tile(Tile.of(0, 0)), place: across(0, 0) }))
    == "The 0-0 fits in only one place: row 1, columns 1 and 2."
  expect describe_step(sample, :lay(Forced { need: :square(corner), place: down(0, 3) }))
    == "The square at row 1, column 4 has one partner left: draw the 1-2 at rows 1 and 2, column 4."
}

test "a dead end follows its chain to what's stranded" {
  at_once = DeadEnd { place: down(0, 0), chain: [], stranded: :tile(Tile.of(0, 0)) }
  expect describe_step(sample, :rule_out(at_once))
    == "Rule out the 0-2 at rows 1 and 2, column 1. It would leave no place for the 0-0."

  chain: List<Forced> = [Forced { need: :tile(Tile.of(1, 1)), place: across(2, 0) }]
  expect describe_step(sample, :rule_out(DeadEnd { ..at_once, chain, stranded: :square(corner) }))
    == "Rule out the 0-2 at rows 1 and 2, column 1. It would force the 1-1 at row 3, columns 1 and 2, "
      + "which would strand the square at row 1, column 4."
}
