import ./samples { across, down, grid_of }

const columns = [down(0, 0), down(0, 1), down(0, 2)]

test "an answer uses each domino of the set once, either way round" {
  expect grid_of(1, "001/011").is_solved_by(columns)
  expect grid_of(1, "011/001").is_solved_by(columns)
}

test "a layout isn't an answer if a domino is repeated, missing or from a larger set" {
  expect not grid_of(1, "001/110").is_solved_by(columns)
  expect not grid_of(2, "001/011").is_solved_by(columns)
  expect not grid_of(1, "0012/0112").is_solved_by([down(0, 0), down(0, 1), down(0, 2), down(0, 3)])
}

test "a layout isn't an answer if its dominoes overlap or leave a square bare" {
  expect not grid_of(1, "001/011").is_solved_by([down(0, 0), across(0, 1), down(0, 2)])
  expect not grid_of(1, "0010/011").is_solved_by(columns)
}
