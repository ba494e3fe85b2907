// Steps of reasoning, as sentences. Rows and columns are counted from 1 here, as people count them.
import ./grid { Grid }
import ./reasoning { DeadEnd, Forced, Step }
import ./shapes { Place, Square }

pub fn describe_step(grid: Grid, step: Step) -> Text {
  match step {
    :lay(forced) => describe_forced(grid, forced)
    :rule_out(dead_end) => describe_dead_end(grid, dead_end)
  }
}

fn describe_forced(grid: Grid, forced: Forced) -> Text {
  match forced.need {
    :tile(tile) => "The {tile} fits in only one place: {name_place(forced.place)}."
    :square(square) => {
      "The square at {name_square(square)} has one partner left: draw {name_domino(grid, forced.place)}."
    }
  }
}

fn describe_dead_end(grid: Grid, dead_end: DeadEnd) -> Text {
  outcome = match dead_end.stranded {
    :square(square) => "strand the square at {name_square(square)}"
    :tile(tile) => "leave no place for the {tile}"
  }

  forces = dead_end.chain.map(forced => "force {name_domino(grid, forced.place)}")
  consequences = (forces + [outcome]).join(", which would ")
  "Rule out {name_domino(grid, dead_end.place)}. It would {consequences}."
}

fn name_domino(grid: Grid, place: Place) -> Text {
  tile = grid.tile_at(place) else panic("a step's places are on the board")
  "the {tile} at {name_place(place)}"
}

fn name_square(square: Square) -> Text { "row {square.row + 1}, column {square.column + 1}" }

fn name_place(place: Place) -> Text {
  row = place.first.row + 1
  column = place.first.column + 1
  if place.second.row == place.first.row {
    "row {row}, columns {column} and {column + 1}"
  } else {
    "rows {row} and {row + 1}, column {column}"
  }
}
