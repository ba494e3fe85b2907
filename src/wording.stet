// Steps of reasoning, as sentences. Rows and columns are counted from 1 here, as people count them.
import ./grid { Grid }
import ./hints { Hint }
import ./reasoning { DeadEnd, Forced, Step }
import ./shapes { Place, Square }
import ./square_names { square_name }

// How a sentence points to a square: as "row 2, column 1", or as "A2".
pub type Naming = counted | lettered

pub fn describe_step(grid: Grid, step: Step) -> Text {
  match step {
    :lay(forced) => describe_forced(grid, forced)
    :rule_out(dead_end) => describe_dead_end(grid, dead_end, :counted)
  }
}

// A hint names its domino, and gives the reason on the same line unless rule-outs have to come
// first. Then each of those has a line below it, and so does the reason.
pub fn describe_hint(grid: Grid, hint: Hint) -> List<Text> {
  tile = grid.tile_on_board(hint.forced.place)
  lead = "Find the {tile}."
  reason = match hint.forced.need {
    :square(square) => "{square_name(square)} has one partner left."
    :tile(_) if hint.rule_outs.is_empty() => "It fits in only one place."
    :tile(_) => "the {tile} fits in only one place."
  }

  if hint.rule_outs.is_empty() { return ["{lead} {reason}"] }
  rule_outs = hint.rule_outs.map(dead_end => describe_dead_end(grid, dead_end, :lettered))
  [lead] + rule_outs + ["Then {reason}"]
}

pub fn describe_drawn_in(grid: Grid, place: Place) -> Text {
  "The {name_domino(grid, place, :lettered)}."
}

fn describe_forced(grid: Grid, forced: Forced) -> Text {
  match forced.need {
    :tile(tile) => "The {tile} fits in only one place: {count_place(forced.place)}."
    :square(square) => {
      domino = name_domino(grid, forced.place, :counted)
      "The square at {count_square(square)} has one partner left: draw the {domino}."
    }
  }
}

pub fn describe_dead_end(grid: Grid, dead_end: DeadEnd, naming: Naming) -> Text {
  outcome = match dead_end.stranded {
    :square(square) => "strand {name_square(square, naming)}"
    :tile(tile) => "leave no place for the {tile}"
  }

  forces = dead_end.chain.map(forced => "force the {name_domino(grid, forced.place, naming)}")
  consequences = (forces + [outcome]).join(", which would ")
  "Rule out the {name_domino(grid, dead_end.place, naming)}. It would {consequences}."
}

// Such as "1-2 at A1 and B1".
fn name_domino(grid: Grid, place: Place, naming: Naming) -> Text {
  tile = grid.tile_on_board(place)
  match naming {
    :counted => "{tile} at {count_place(place)}"
    :lettered => "{tile} at {square_name(place.first)} and {square_name(place.second)}"
  }
}

fn name_square(square: Square, naming: Naming) -> Text {
  match naming {
    :counted => "the square at {count_square(square)}"
    :lettered => square_name(square)
  }
}

fn count_square(square: Square) -> Text { "row {square.row + 1}, column {square.column + 1}" }

fn count_place(place: Place) -> Text {
  row = place.first.row + 1
  column = place.first.column + 1
  if place.second.row == place.first.row {
    "row {row}, columns {column} and {column + 1}"
  } else {
    "rows {row} and {row + 1}, column {column}"
  }
}
