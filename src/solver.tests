import ./board { standard_rectangle }
import ./grid { Grid }
import ./puzzle { Puzzle }
import ./samples { across, down, grid_of }

fn attempt(grid: Grid, limit: Grade) -> Attempt {
  solve(Board(grid.set, standard_rectangle(grid.set)), grid.numbers.values(), limit)
}

test "unique pairs and stranded squares lead to the key" {
  grid = grid_of(2, "0011/2202/1120")
  solved = attempt(grid, :easy)
  expect solved.steps[0] == :lay(Forced { need: :tile(Tile.of(0, 0)), place: across(0, 0) })
  expect solved.steps[2] is :lay(Forced { need: :square(_), .. })
  expect solved.unsettled.is_empty()
  expect Puzzle.check(grid, solved.steps)?.key
    == [across(0, 0), down(0, 2), down(0, 3), across(1, 0), across(2, 0), across(2, 2)]
}

test "it doesn't guess between two answers" {
  expect attempt(grid_of(1, "001/011"), each(Grade.all))
    == Attempt { steps: [], unsettled: [0, 1, 2, 3, 4, 5] }
}
